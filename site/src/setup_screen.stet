// Where a tutor sets out the polygons, and gives two students their targets.
import calls
import router
import text_search
import widgets/combobox { Option }
import ../../share/board { Board }
import ../../share/forecasts { Forecast, Forecaster }
import ../../share/setting_out
import ../../share/surface { Target }
import ../../src/setup { Assignment, Student }
import ./board_view { BoardView }
import ./forecast_line { ForecastLine }
import ./layout { Shell }
import ./polygon_editor { PolygonEditor, PresetButtons }
import ./polygon_text { Preset, lines_in, read_lines }
import ./sketches { SurfaceSketch }

view SetupScreen(edit polygons: Text = Preset.three_squares.polygons) at "/games/new" in Shell {
  live students = await Server.setup.students()
  var first_target: Target? = none
  var second_target: Target? = none
  live reading = read_lines(lines_in(@polygons))
  live possible = Target.all.filter(target => match @reading {
    :ready(chosen) => setting_out.can_make(chosen, target)
    :wrong(_) => true
  })

  action start(first_id: Text, second_id: Text, has_hints: Bool) {
    skip if running

    chosen = match @reading {
      :ready(ready) => copy ready
      :wrong(problem) => fail calls.invalid(problem)
    }

    (some(first), some(second)) =
      (@first_target, @second_target) else fail calls.invalid("Choose a target for each student.")
    id = await Server.setup.start(
      chosen,
      Assignment { student_id: first_id, target: first },
      Assignment { student_id: second_id, target: second },
      has_hints,
    )
    router.push("/games/{id}")
  }

  <title>"New game"</title>
  <h1>"New game"</h1>
  if @students.size < 2 {
    <p class="alert warning">
      <span>
        "A game needs two students. "
        <a href="/people">"Invite some"</a>
        ", or ask them to create accounts."
      </span>
    </p>
  }

  // A student may use this computer next, so the targets mustn't be kept on it.
  <form class="setup" data-never-store="" on.submit={start(form)}>
    <div class="stack">
      <h2>"Polygons"</h2>
      <PresetButtons polygons={@polygons} on.change={@polygons = value}/>
      <PolygonEditor polygons={@polygons} on.change={@polygons = value}/>
    </div>
    match @reading {
      :ready(chosen) => <div class="preview"><BoardView board={Board(chosen)}/></div>
      :wrong(problem) => <p class="empty" role="status">{problem}</p>
    }
    <div class="card stack first">
      <StudentField label="Student who moves first" name="first_id" students={@students}/>
      <TargetPicker target={edit @first_target} possible={@possible}/>
    </div>
    <div class="card stack second">
      <StudentField label="Student who moves second" name="second_id" students={@students}/>
      <TargetPicker target={edit @second_target} possible={@possible}/>
    </div>
    <div class="hints">
      <label><input name="has_hints" type="checkbox" role="switch" checked/> "Hints"</label>
      <small>
        "Each student sees whether their own target is within reach, and is warned before they lose it."
      </small>
    </div>
    <footer>
      <button class="primary">"Start the game"</button>
      if (@reading, @first_target, @second_target) is (:ready(chosen), some(first), some(second))
          and first != second
          and @possible.has(first)
          and @possible.has(second)
          and setting_out.keeps_targets_secret(chosen) {
        <OpeningForecast board={Board(chosen)} targets={[first, second]}/>
      }
      <small>"A one-sided piece stays that way, so two-sided targets are easier to block."</small>
    </footer>
  </form>
}

view OpeningForecast(board: Board, targets: [Target; 2]) {
  <ForecastLine
    class="forecast"
    role="status"
    forecast={forecast_of(board, targets)}
    wins={["The first student wins", "The second student wins"]}
  />
}

fn forecast_of(board: Board, targets: [Target; 2]) -> Forecast? {
  var forecaster = Forecaster(targets)
  forecaster.forecast(board)
}

view StudentField(label: Str, name: HtmlName, students: [Student]) {
  var typed = ""
  live options = students
    .map(student => Option { value: student.id, label: "{student.name} ({student.email})" })
    .filter(option => text_search.contains(option.label, @typed))

  <div>
    <label>
      {label}
      <combobox.SearchableSelect
        name={name}
        options={@options}
        on.search={@typed = value}
        no_options="No student matches."
        placeholder="Type a name"
        required
      />
    </label>
  </div>
}

// No target is chosen to begin with, since students could guess one that tutors seldom changed.
view TargetPicker(edit target: Target?, possible: [Target]) {
  <fieldset>
    <legend>"Their secret target"</legend>
    <div class="targets">
      for choice in Target.all {
        <button
          type="button"
          class="plain target"
          aria-pressed={@target == choice}
          disabled={not possible.has(choice)}
          on.click={@target = choice}
        >
          <SurfaceSketch surface={choice.surface()}/>
          {choice.surface().name()}
          if not possible.has(choice) { <small>"Needs more edges"</small> }
        </button>
      }
    </div>
  </fieldset>
}
