// A note that has been typed, but not added yet.
import test_tabs { BrowserTab, css }
import server/scenarios { wait }
import ./helpers/accounts { sign_in_by_form, signed_in }
import ./helpers/classroom { Classroom }
import ./helpers/screens { await_headline }
import ./main { play }
import ./notes
import ./people

with scenarios, test_tabs

const unfinished = "Bo, reversing c and d here would have held the draw."

// Returns the id of a game that Ann won, and a tab in which Tess has begun a note on its move 2.
fn begin_note(room: Classroom) -> (Text, BrowserTab) {
  id = room.won_game()
  tab = room.tess.open_tab("/games/{id}?move=2")
  tab.type("Your note", unfinished)
  (id, tab)
}

fn saved_notes(room: Classroom, id: Str) -> List<(Size, Text)> {
  room.tess.send(Server.notes.list(id)).map(note => (note.move, copy note.text))
}

test "a note that's being written outlasts Rematch, Back and a reload, until it's added" {
  play(() => {
    room = Classroom()
    (id, tab) = begin_note(room)
    tab.click("Rematch")
    await_headline(tab, "Bo to move")
    expect room.game_count() == 2 and tab.browser_messages().is_empty()

    tab.back()
    await_headline(tab, "Ann won")
    expect tab.address() == "/games/{id}?move=2" and tab.value("Your note") == unfinished
    tab.reload()
    expect tab.value("Your note") == unfinished and saved_notes(room, id).is_empty()

    tab.click("Add to move 2")
    expect saved_notes(room, id) == [(2, unfinished)] and tab.value("Your note") == ""
    tab.reload()
    expect tab.value("Your note") == "" and tab.texts(css(".note p")) == [unfinished]
  })
}

test "one that comes back after a reload says so, and can be discarded" {
  play(() => {
    room = Classroom()
    id = room.finished_square_game()
    tab = room.tess.open_tab("/games/{id}")
    tab.type("Your note", "Half a thought")
    tab.reload()
    expect tab.value("Your note") == "Half a thought"
    expect tab.screen().contains("You typed this earlier, and it hasn't been saved.")

    tab.click("Discard")
    expect tab.value("Your note") == ""
    tab.reload()
    expect tab.value("Your note") == "" and saved_notes(room, id).is_empty()
  })
}

test "it isn't carried to the rematch, or shown to the next person at the computer" {
  play(() => {
    (id, tab) = begin_note(Classroom())
    tab.click("Rematch")
    await_headline(tab, "Bo to move")
    tab.click("Stop the game")
    tab.click("Stop it")
    await_headline(tab, "Stopped by a tutor")
    expect tab.value("Your note") == "" and not tab.screen().contains(unfinished)

    tab.click("Sign out")
    sign_in_by_form(tab, "bo", "a-password")
    tab.visit("/games/{id}?move=2")
    expect tab.value("Your note") == "" and not tab.screen().contains(unfinished)
  })
}

test "it outlasts a rematch that's refused" {
  play(() => {
    room = Classroom()
    (_, tab) = begin_note(room)
    signed_in("admin").send(Server.people.set_disabled(room.bo_id, true))
    tab.click("Rematch")
    expect tab.screen().contains("isn't a student") and tab.value("Your note") == unfinished
  })
}

// This finds the controls by itself, so it covers one that's added later.
test "it outlasts every link and button above the board, and each step through the game" {
  set_time_limit(3m)
  play(() => {
    (id, tab) = begin_note(Classroom())
    controls = tab.texts(css("main header :is(a, button), nav a"))
    expect controls.has("Rematch") and controls.has("Games")
    for control in controls + ["Next move", "First position", "Your account"] {
      tab.click(control)
      wait(2s)
      if not tab.address().starts_with("/games/{id}") { tab.back() }
      await_headline(tab, "Ann won")
      expect (control, tab.value("Your note")) == (control, unfinished)
    }
  })
}

test "nobody else who uses the browser is shown it, however its author left" {
  (way_out, is_signed_out) = (each("Rematch", "Games", "Next move"), each(true, false))
  set_time_limit(2m)
  play(() => {
    room = Classroom()
    (id, tab) = begin_note(room)
    tab.click(way_out)
    wait(2s)
    if is_signed_out {
      tab.click("Sign out")
    } else {
      signed_in("admin").send(Server.people.set_disabled(room.tess_id, true))
      tab.reload()
    }

    sign_in_by_form(tab, "bo", "a-password")
    if way_out != "Next move" { tab.back() }
    expect not tab.screen().contains(unfinished)
    tab.visit("/games/{id}?move=2")
    expect tab.value("Your note") == "" and not tab.screen().contains(unfinished)
  })
}

test "signing out takes it off the computer" {
  play(() => {
    (id, tab) = begin_note(Classroom())
    tab.click("Sign out")
    sign_in_by_form(tab, "tess", "a-password")
    tab.visit("/games/{id}?move=2")
    expect tab.value("Your note") == "" and not tab.screen().contains(unfinished)
  })
}

test "one that's too long stays in the box, and one whose reply is lost is added once" {
  play(() => {
    room = Classroom()
    (id, tab) = begin_note(room)
    tab.paste("Your note", "x".repeat(1000))
    tab.click("Add to move 2")
    expect tab.screen().contains("1,000 characters") and tab.value("Your note").contains(unfinished)

    tab.type("Your note", unfinished)
    tab.set_network(:lost_reply(1))
    tab.click("Add to move 2")
    tab.reload()
    wait(1m)
    expect saved_notes(room, id) == [(2, unfinished)] and tab.value("Your note") == ""
  })
}
