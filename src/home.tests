import test_tabs { BrowserTab, css }
import server/scenarios { wait }
import ./account { signed_in }
import ./main { play }
import ./people { invited }
import ./school { contested_school }

with scenarios

fn steps(tab: BrowserTab) -> List<Text> { tab.texts(css(".steps p")) }

test "a student sees what they've done, and a withdrawn project doesn't count" with test_tabs {
  play(() => {
    school = contested_school()
    cy = school.people["cy"].open_tab("/")
    expect steps(cy)[1].starts_with("You've listed 3 of the 3 on offer.")
    expect cy.texts(css(".ranked strong")) == ["Ether", "X-rays", "Radium", "Atoms"]
    expect cy.count(css(".tick.done")) == 1

    cy.click("Edit profile")
    cy.type("About you", "I like lasers.")
    cy.click("Save profile")
    cy.click("Home")
    expect cy.count(css(".tick.done")) == 2
  })
}

test "a supervisor sees what they've done, and a student who left doesn't count" with test_tabs {
  play(() => {
    school = contested_school()
    school.set_side("bo", none)
    bohr = school.people["bohr"].open_tab("/")
    expect steps(bohr) == [
      "You have 1 project on offer.",
      "You'll get at most 3 students, over all of your projects.",
      "You've ranked 1 of 4. Only those can be placed with you.",
    ]
    expect bohr.count(css(".tick.done")) == 3

    dirac = invited("dirac", :supervisor).0.open_tab("/")
    expect dirac.count(css(".tick.done")) == 0
    dirac.click("Set load")
    dirac.click("Save load")
    dirac.click("Home")
    expect dirac.count(css(".tick.done")) == 1
  })
}

test "lists can still be changed after their date has passed" with test_tabs {
  play(() => {
    _ = contested_school()
    wait(480h)
    tab = signed_in("ed").open_tab("/")
    expect tab.texts(css("hgroup p")) == ["Still open Lists were due on Mar 19, 2027"]
    tab.click("Browse projects")
    tab.click("Add Atoms")
    expect tab.is_visible("Saved")
  })
}

test "a coordinator who doesn't take part starts at the round" with test_tabs {
  play(() => {
    expect signed_in("admin").open_tab("/").address() == "/round"
  })
}
