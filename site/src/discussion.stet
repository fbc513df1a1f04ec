// The notes on a game that's over, and a form to add one at the position that's showing.
import drafts
import editing { Draft }
import icons { Icon }
import widgets/dialog
import widgets/relative_time { RelativeTime }
import ../../src/notes { NoteText, NoteView }
import ./layout { IconButton }
import ./phrases { Phrase }

pub view Discussion(game_id: Str, written: [NoteView], position: Size, on.go: Int) {
  var draft = Draft<NoteText>.blank()

  <div class="stack discussion">
    <h2>"Notes"</h2>
    <ul class="list" tabindex="-1">
      for note in written {
        <NoteRow
          game_id={game_id}
          note={note}
          is_current={note.move == position}
          on.go={on.go(note.move)}
        />
      }
    </ul>
    <form
      edits={edit @draft}
      key={game_id}
      on.submit={
        await Server.notes.add(game_id, position, form)
        form.reset()
      }
    >
      <div>
        <textarea
          value={edit @draft}
          aria-label="Your note"
          placeholder="What could have gone differently here?"
          required
        ></textarea>
      </div>
      <div class="row">
        <button>
          if position == 0 { "Add to the start" } else { "Add to move {position}" }
        </button>
        <small>"Both students and every tutor can read it."</small>
      </div>
      // Plain typing is dropped when code leaves the screen, as Rematch does, but a draft is kept.
      <drafts.Autosave name="note"/>
    </form>
  </div>
}

view NoteRow(game_id: Str, note: NoteView, is_current: Bool, on.go) {
  live removal = Phrase.remove_note.about(note.author, note.is_mine)

  fn remove() {
    if await dialog.confirm("{@removal}?", accept: "Remove", is_destructive: true) {
      await Server.notes.remove(game_id, note.id)
    }
  }

  <li class="note">
    // The badge has a column that the author's name and text can't reach.
    <div class="about">
      <span class="badge" class.primary={not note.is_by_player}>
        if note.is_by_player { "Student" } else { "Tutor" }
      </span>
      <button class="small" aria-pressed={is_current} on.click={on.go()}>
        if note.move == 0 { "Start" } else { "Move {note.move}" }
      </button>
    </div>
    <div class="written">
      <p>{note.text}</p>
      <small class="has-names">
        "{note.author} · " <RelativeTime at={note.written_at} is_past={true}/>
      </small>
    </div>
    if note.may_remove {
      <IconButton label={@removal} on.click={await remove()}>
        <Icon name={icons.trash}/>
      </IconButton>
    }
  </li>
}
