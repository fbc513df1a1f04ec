// Draws a board's polygons, and lets someone pick their free edges.
import ../../share/board { Board }
import ./diagram { MarkedEdge, diagrams, move_hue, piece_hue }
import ./geometry { Side }
import ./label_size { has_few_sides, label_size }

// `pickable` and `picked` are edges' numbers. `lit_move` is a move to highlight, counting from 1.
pub view BoardView(
  board: Board,
  pickable: [Size] = [],
  picked: [Size] = [],
  lit_move: Int = 0,
  on.pick: Size,
) {
  live drawn = diagrams(board)
  live has_room = has_few_sides(board)
  var pointed_corner: Int? = none

  <div class="board" class.few-sides={@has_room} data-polygons={@drawn.size}>
    for i, polygon in @drawn key i {
      count = polygon.edges.size
      <figure>
        <svg viewBox="-135 -135 270 270" role="group" aria-label="Polygon {polygon.name}">
          <path class="face" style.--hue={piece_hue(polygon.piece)} d={geometry.outline(count)}/>
          <text class="numeral" aria-hidden="true">{polygon.name}</text>
          for place, edge in polygon.edges key place {
            <EdgeView
              edge={edge}
              side={geometry.side(place, count)}
              has_room={@has_room}
              is_lit={edge.seam?.move == lit_move}
              is_pickable={pickable.has(edge.number)}
              is_picked={picked.has(edge.number)}
              on.pick={on.pick(edge.number)}
            />
          }
          for place, edge in polygon.edges key place {
            <g
              class="corner"
              class.merged={edge.is_corner_merged}
              class.pointed={@pointed_corner == edge.corner}
              transform="translate({geometry.side(place, count).start.text()})"
              on.pointerenter={@pointed_corner = edge.corner}
              on.pointerleave={@pointed_corner = none}
            >
              <circle r="11"/>
              <text>"{edge.corner}"</text>
            </g>
          }
        </svg>
        <figcaption class="word">{polygon.word()}</figcaption>
      </figure>
    }
  </div>
}

view EdgeView(
  edge: MarkedEdge,
  side: Side,
  has_room: Bool,
  is_lit: Bool,
  is_pickable: Bool,
  is_picked: Bool,
  on.pick,
) {
  <g
    class="edge"
    class.glued={edge.seam is not none}
    class.lit={is_lit}
    class.picked={is_picked}
    style.--hue={move_hue(edge.seam?.move else 0)}
  >
    <path class="halo" d={side.path()}/>
    <path class="line" d={side.path()}/>
    <text
      class="label"
      data-size={label_size(Str(edge.label), Str(edge.seam?.partner else ""), has_room)}
      transform="translate({side.label.text()})"
    >
      {edge.label}
      if edge.seam is some(seam) {
        <tspan class="partner" dy="4">{seam.partner}</tspan>
      }
    </text>
    if edge.seam is some(seam) {
      heading = (side.heading + if seam.is_backward { 180.0 } else { 0.0 }).floor_mod(360.0)
      <g transform="translate({side.middle.text()})">
        <path
          class="arrow"
          d="M -7 -8 L 9 0 L -7 8 L -3 0 Z"
          transform="rotate({heading.to_fixed(0)})"
        />
      </g>
    }
    if is_pickable {
      <path
        class="handle"
        d="{side.path()} M {side.middle.text()} L {side.label.text()}"
        role="button"
        tabindex="0"
        aria-label="Edge {Str(edge.label)}"
        aria-pressed={is_picked}
        on.click={on.pick()}
        on.keydown.enter={on.pick()}
        on.keydown.space.prevent={on.pick()}
      />
    }
  </g>
}

// A small picture of a board, with only its shapes and seams.
pub view Thumbnail(board: Board) {
  live drawn = diagrams(board)

  <div class="thumbnail" aria-hidden="true">
    for i, polygon in @drawn key i {
      count = polygon.edges.size
      <svg viewBox="-100 -100 200 200">
        <path class="face" style.--hue={piece_hue(polygon.piece)} d={geometry.outline(count)}/>
        for place, edge in polygon.edges key place {
          <g
            class="edge"
            class.glued={edge.seam is not none}
            style.--hue={move_hue(edge.seam?.move else 0)}
          >
            <path class="line" d={geometry.side(place, count).path()}/>
          </g>
        }
      </svg>
    }
  </div>
}
