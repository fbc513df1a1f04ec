// Small drawings of surfaces, like those on a blackboard. A name always goes beside one.
import ../../share/surface { Surface }
import ../../share/topology { Piece }

pub view SurfaceSketch(surface: Surface) {
  <Frame><ClosedSurface surface={surface}/></Frame>
}

// Most pieces with holes have no picture of their own, so they get a dashed one of their capped
// surface.
pub view PieceSketch(piece: Piece) {
  <Frame is_open={piece.free_edges > 0}>
    match (piece.capped().euler, piece.boundaries) {
      (_, 0) => <ClosedSurface surface={piece.capped()}/>
      (2, 1) => <ellipse class="skin" rx="30" ry="16"/>
      (2, 2) => <Band is_twisted={false}/>
      (1, 1) => <Band is_twisted={true}/>
      else => <g class="dashed"><ClosedSurface surface={piece.capped()}/></g>
    }
  </Frame>
}

pub view SecretSketch() {
  <Frame is_open={true}><circle class="skin dashed" r="24"/><text>"?"</text></Frame>
}

view Frame(is_open: Bool = false, children: view()) {
  <svg class="sketch" class.open={is_open} viewBox="-40 -30 80 60" aria-hidden="true">
    children()
  </svg>
}

view ClosedSurface(surface: Surface) {
  match (surface.is_one_sided, surface.genus()) {
    (false, 0) => <Sphere/>
    (false, handles) => <Torus handles={handles}/>
    (true, 1) => <CrossCap/>
    (true, 2) => <KleinBottle/>
    (true, count) => <CrossCappedSphere count={count}/>
  }
}

view Sphere() {
  <circle class="skin" r="25"/>
  <path d="M -25 0 A 25 8 0 0 0 25 0"/>
  <path class="dashed" d="M -25 0 A 25 8 0 0 1 25 0"/>
}

view Torus(handles: Int) {
  length = 40 * (handles - 1)

  <g transform="scale({min(1.3, 78.0 / F64(length + 52))}) translate({-length / 2} 0)">
    // The second set of rings covers the outlines where the first set overlaps.
    for i in 0..handles { <ellipse class="thick" cx={40 * i} rx="26" ry="17"/> }
    for i in 0..handles {
      <ellipse class="skin" stroke="none" cx={40 * i} rx="26" ry="17"/>
    }
    for i in 0..handles {
      <path class="gap" d="M {40 * i - 9} 0.5 q 9 -8 18 0 q -9 5 -18 0"/>
      <path d="M {40 * i - 13} -2.3 q 13 10.6 26 0"/>
    }
  </g>
}

view CrossCap() {
  <path class="skin" d="M 0 -22 C 30 -34 38 26 0 26 C -38 26 -30 -34 0 -22 V 6"/>
  <path d="M -24 -8 Q -16 1 0 -8 Q 16 1 24 -8"/>
  <path class="dashed" d="M -24 -8 Q -16 -17 0 -8 Q 16 -17 24 -8"/>
}

view KleinBottle() {
  <g transform="translate(4 0)">
    <path
      class="skin"
      d="M -12 27 C -32 27 -30 6 -20 -4 C -14 -10 -16 -28 2 -28 C 22 -28 26 -4 4 8 C 9 18 4 27 -12 27"
    />
    <path class="gap" d="M -2 0 C -8 -8 -6 -19 2 -19 C 12 -19 12 -7 -2 0"/>
    <path class="dashed" d="M -2 0 C -12 6 -14 14 -20 22 M 4 8 C -6 12 -6 18 -3 22"/>
    <path d="M -2 0 Q -2 6 4 8"/>
    <ellipse class="inside" cx="-11.5" cy="22.5" rx="8.5" ry="2.5"/>
  </g>
}

view CrossCappedSphere(count: Int) {
  <circle class="skin" r="25"/>
  for i in 0..count {
    <g transform="rotate({360 * i / count}) translate(0 -13) scale({min(1.0, 5.0 / F64(count))})">
      <circle class="inside" r="7"/>
      <path d="M -5 -5 L 5 5 M -5 5 L 5 -5"/>
    </g>
  }
}

view Band(is_twisted: Bool) {
  <path class="inside" d="M -30 -10 C -30 -24 30 -24 30 -10 V 8 C 30 -8 -30 -8 -30 8 Z"/>
  if is_twisted {
    <path class="skin" d="M -30 -10 C -26 6 30 34 30 8 V -10 C 26 6 -30 34 -30 8 Z"/>
  } else {
    <path class="skin" d="M -30 -10 C -30 6 30 6 30 -10 V 8 C 30 24 -30 24 -30 8 Z"/>
  }
}
