// Fields for setting out polygons, with a line of labels for each. They edit a screen's
// `polygons`, which is in its address, so that it outlasts Back and a reload.
import icons { Icon }
import ../../share/board { max_polygons, max_sides, min_sides }
import ./layout { IconButton }
import ./polygon_text { Preset, join_lines, lines_in, spare_labels, words_in }

pub view PresetButtons(polygons: Str, on.change: Text) {
  <div class="row presets" role="group" aria-label="Ready-made polygons">
    for preset in Preset.all {
      <button
        type="button"
        class="small"
        aria-pressed={polygons == preset.polygons}
        on.click={on.change(preset.polygons)}
      >
        {preset.title}
      </button>
    }
  </div>
}

pub view PolygonEditor(polygons: Str, on.change: Text) {
  live lines = lines_in(polygons)

  fn set_line(i: Size, line: Str) {
    on.change(join_lines(@lines[..i] + [Text(line)] + @lines[i + 1..]))
  }

  fn add_edge(i: Size) {
    set_line(i, (words_in(@lines[i]) + spare_labels(@lines, 1)).join(" "))
  }

  fn remove_edge(i: Size) {
    var words = words_in(@lines[i])
    _ = words.pop()
    set_line(i, words.join(" "))
  }

  <div class="lines" tabindex="-1">
    for i, line in @lines key i {
      (number, sides) = (i + 1, words_in(line).size)
      <div class="line">
        <input
          aria-label="Labels of polygon {number}"
          value={line}
          on.input={set_line(i, value)}
          autocomplete="off"
          autocapitalize="none"
          spellcheck="false"
        />
        <IconButton
          label="Remove an edge from polygon {number}"
          disabled={sides <= min_sides}
          on.click={remove_edge(i)}
        >
          <Icon name={icons.minus}/>
        </IconButton>
        <IconButton
          label="Add an edge to polygon {number}"
          disabled={sides >= max_sides}
          on.click={add_edge(i)}
        >
          <Icon name={icons.plus}/>
        </IconButton>
        <IconButton
          label="Remove polygon {number}"
          disabled={@lines.size == 1}
          on.click={on.change(join_lines(@lines[..i] + @lines[i + 1..]))}
        >
          <Icon name={icons.trash}/>
        </IconButton>
      </div>
    }
    <div class="row">
      <button
        type="button"
        disabled={@lines.size >= max_polygons}
        on.click={on.change(join_lines(@lines + [spare_labels(@lines, 4).join(" ")]))}
      >
        "Add a polygon"
      </button>
      <small>"Each line labels one polygon's edges, clockwise."</small>
    </div>
  </div>
}
