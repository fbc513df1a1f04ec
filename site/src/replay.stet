// Stepping back and forth through a game's moves. A position is how many of them have been made.
import icons { Icon }
import ./diagram { move_hue }
import ./layout { IconButton }
import ./phrases { Phrase }
import ./piece_list { PointBadges }
import ./practice_link
import ./secrets { ShownPlayer }
import ./story { Step }

pub view ReplayBar(steps: [Step], players: [ShownPlayer], position: Size, on.go: Int) {
  <div class="replay" tabindex="-1">
    <div class="bar">
      <IconButton label="First position" disabled={position == 0} on.click={on.go(0)}>
        <Icon name={icons.chevron_first}/>
      </IconButton>
      <IconButton
        label="Previous move"
        data-tip-keys="←"
        disabled={position == 0}
        on.click={on.go(position - 1)}
      >
        <Icon name={icons.chevron_left}/>
      </IconButton>
      <input
        type="range"
        aria-label="Move"
        min="0"
        max={steps.size}
        value={position}
        on.input={on.go(value)}
      />
      <IconButton
        label="Next move"
        data-tip-keys="→"
        disabled={position == steps.size}
        on.click={on.go(position + 1)}
      >
        <Icon name={icons.chevron_right}/>
      </IconButton>
      <IconButton
        label="Latest position"
        disabled={position == steps.size}
        on.click={on.go(steps.size)}
      >
        <Icon name={icons.chevron_last}/>
      </IconButton>
    </div>
    <p class="story" role="status">
      if steps.get(position - 1) is some(step) {
        <strong>"Move {step.number}: {players[step.mover].name} glued {step.gluing}. "</strong>
        {step.effects.join(" ")}
      } else {
        "The polygons as they were set out."
      }
    </p>
  </div>
}

pub view MoveList(steps: [Step], players: [ShownPlayer], position: Size, on.go: Int) {
  <ol class="moves">
    for step in steps {
      <li>
        <button
          class="plain move"
          aria-current={if step.number == position { "step" }}
          on.click={on.go(step.number)}
        >
          <span class="seam" style.--hue={move_hue(step.number)}>"{step.number}"</span>
          <span class="outcome">
            <span class="words">
              <span class="gluing">"{players[step.mover].name}: {step.gluing}"</span>
              <small>{step.piece.name()}</small>
            </span>
            <PointBadges piece={step.piece} players={players}/>
          </span>
        </button>
        <div class="marks">
          for seat in step.lost {
            loser = players[seat]
            <span class="badge warning">{Phrase.loses_target.about(loser.name, loser.is_me)}</span>
          }
          if step.better is some(better) {
            <span class="badge danger">"Mistake"</span>
            <span class="better">"Better: {better.gluing}"</span>
            <a class="better" href={practice_link.address_of(better.board)}>"Try it"</a>
          }
        </div>
      </li>
    }
  </ol>
}
