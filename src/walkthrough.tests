// The small round in README.md, step by step in one browser. Change the two together.
import test_tabs { BrowserTab, css, open_tab }
import server/scenarios { Checkpoint, checkpoint }
import ./account { mailed_code, sign_in_by_form }
import ./main { play }

fn accept_invitation(tab: BrowserTab, name: Str, since: Checkpoint) {
  tab.visit("/reset#{mailed_code(name, since)}")
  tab.type("Password", "a-password")
  tab.click("Set password")
  tab.click("Sign in with it")
  sign_in_by_form(tab, name, "a-password")
}

fn switch_to(tab: BrowserTab, name: Str) {
  tab.click("Your account")
  tab.click("Sign out")
  sign_in_by_form(tab, name, "a-password")
}

test "the round in README.md ends as it says" with scenarios, test_tabs {
  set_time_limit(2m)
  play(() => {
    (tab, since) = (open_tab("/"), checkpoint())
    sign_in_by_form(tab, "admin", "a-password")
    tab.type("Title", "Spring theses")
    tab.type("Lists are due", "2027-03-19")
    tab.click("Open the round")

    tab.click("People")
    for (side, lines) in [
      ("supervisor", "Curie, curie@example.com"),
      ("student", "Ann, ann@example.com\nBo, bo@example.com"),
    ] {
      tab.click("Invite people")
      tab.type("They take part as", side)
      tab.type("Names and addresses", lines)
      tab.click("Send invitations")
    }

    accept_invitation(tab, "curie", since)
    tab.click("My projects")
    for (title, places) in [("Radium", "1"), ("Polonium", "2")] {
      tab.click("Advertise a project")
      tab.type("Title", title)
      tab.type("Area", "optics")
      tab.type("Method", "theory")
      tab.type("Places", places)
      tab.click("Advertise")
    }

    tab.type("Students in all", "2")
    tab.click("Save load")
    for button in ["Students", "Add Ann", "Add Bo"] { tab.click(button) }
    accept_invitation(tab, "ann", since)
    for button in ["Projects", "Add Radium"] { tab.click(button) }
    accept_invitation(tab, "bo", since)
    for button in ["Projects", "Add Radium", "Add Polonium"] { tab.click(button) }

    switch_to(tab, "admin")
    tab.click("Close the round")
    tab.click("Close and assign places")
    expect tab.texts(css("tbody td")) == ["Ann", "Radium", "Curie", "Bo", "Polonium", "Curie"]

    switch_to(tab, "bo")
    expect tab.texts(css(".result .eyebrow, .result h2"))
      == ["You've been placed on your 2nd choice", "Polonium"]
    expect tab.texts(css(".missed h3, .missed .badge, .missed .reason"))
      == ["Radium", "Project's size", "Its only place went to another student."]
  })
}
