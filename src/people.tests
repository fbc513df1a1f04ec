import test_tabs { BrowserTab, css, open_tab }
import server/scenarios { anonymous, checkpoint }
import ./helpers/accounts { id_of, invited, joined, mailed_code, signed_in }
import ./main { play }
import ./people
import ./reset

test "an admin invites someone as a tutor, demotes them, and disables them"
    with scenarios, test_tabs {
  play(() => {
    (office, since) = (signed_in("admin").open_tab("/account"), checkpoint())
    office.click("People")
    office.type("Their name", "ann")
    office.type("Their email", "ann@example.com")
    office.type("Their role", "tutor")
    office.click("Invite")
    anonymous().send(Server.reset.set_password(mailed_code("ann", since), "a-password"))

    ann = signed_in("ann")
    expect ann.send(Server.people.list()).size == 2
    office.click("Make ann@example.com student")
    expect ann.send(Server.people.list()) fails e and e.kind is :forbidden
    office.click("Disable ann@example.com")
    expect ann.send(Server.people.list()) fails e and e.kind is :signed_out
  })
}

test "staff can't give a role, or change their equals or an admin" with scenarios {
  play(() => {
    ((ann, _), _) = (invited("ann", :tutor), invited("bo", :tutor))
    inviting = Server.people.invite("cy", "cy@example.com", :tutor)
    expect ann.send(inviting) fails e and e.kind is :forbidden
    for person in ann.send(Server.people.list()) {
      expect ann.send(Server.people.set_disabled(person.id, true)) fails e and e.kind is :forbidden
    }
  })
}

test "an admin can disable another, even the first, but not themselves" with scenarios {
  play(() => {
    ((ann, ann_id), first) = (invited("ann", :admin), signed_in("admin"))
    ann.send(Server.people.set_disabled(id_of("admin", ann), true))
    expect first.send(Server.people.list()) fails e and e.kind is :signed_out
    expect ann.send(Server.people.set_disabled(ann_id, true)) fails e and e.kind is :forbidden
  })
}

fn invite_by_form(tab: BrowserTab, name: Str, email: Str) {
  tab.type("Their name", name)
  tab.type("Their email", email)
  tab.click("Invite")
}

// Each person's line in People, with their role.
fn listed(tab: BrowserTab) -> List<Text> { tab.texts(css(".list li > div")) }

test "deleting an invitation ends its link, and frees its address" with scenarios, test_tabs {
  play(() => {
    (tab, since) = (invited("Tess", :tutor).0.open_tab("/people"), checkpoint())
    before = listed(tab)
    invite_by_form(tab, "Di", "di@example.com")
    link: Text = "/reset#{mailed_code("di", since)}"
    expect listed(tab) == before + ["Di (di@example.com) student, invited"]
    tab.click("Delete di@example.com")
    expect listed(tab) == before

    di = open_tab(link, browser: "di")
    di.type("Password", "a-password")
    di.click("Set password")
    expect di.is_visible("This link has been used or has expired.")

    _ = joined("Dinah", mailbox: "di")
    tab.reload()
    expect listed(tab) == before + ["Dinah (di@example.com) student"]
  })
}

test "nobody is invited whose name is too long, or blank" with scenarios, test_tabs {
  play(() => {
    tab = invited("Tess", :tutor).0.open_tab("/people")
    before = listed(tab)
    for name in ["W".repeat(101), "   "] {
      invite_by_form(tab, name, "di@example.com")
      expect tab.is_visible("Enter a name of up to 100 characters.")
      tab.reload()
      expect listed(tab) == before
    }
  })
}
