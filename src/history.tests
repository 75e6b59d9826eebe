// What people are shown of a closed round stays as it was, whoever joins or leaves afterward.
import test_tabs { css }
import server/scenarios { anonymous, checkpoint }
import ./account { mailed_code }
import ./catalog { Listing }
import ./choices { Choices }
import ./closing { close_round }
import ./home { Overview }
import ./main { play }
import ./people { choose_side, invited, Invitee }
import ./progress { Progress }
import ./rankings { Ranking }
import ./report { Report }
import ./projects
import ./school { contested_school, School }
import ./state
import ./reset

with scenarios

data Shown {
  catalog: List<Listing>,
  atoms: Listing,
  choices: Choices?,
  results: List<Overview?>,
  ranking: Ranking,
  progress: Progress,
  report: Report,
  sheet: Text,
}

// Round 1, as cy, di, curie and the coordinator see it.
fn shown(school: School) -> Shown {
  (cy, coordinator) = (school.people["cy"], school.coordinator)
  Shown {
    catalog: cy.send(Server.catalog.list()),
    atoms: cy.send(Server.catalog.one(school.ids["Atoms"])),
    choices: cy.send(Server.choices.mine()),
    results: ["cy", "di", "curie"].map(name => school.people[name].send(Server.home.overview(1))),
    ranking: school.people["curie"].send(Server.rankings.mine()),
    progress: coordinator.send(Server.progress.latest()),
    report: coordinator.send(Server.report.of_round(1)),
    sheet: coordinator.get("/rounds/1/placements.csv").body,
  }
}

test "a closed round looks the same after people leave, change sides or join" {
  play(() => {
    school = contested_school()
    close_round(school.coordinator)
    at_closing = shown(school)
    expect at_closing.catalog.map(it => Text(it.advert.title)) == ["Radium", "X-rays", "Atoms"]

    for name in ["bohr", "ann"] {
      for side in [none, some(state.Side.student), some(state.Side.supervisor)] {
        school.set_side(name, side)
        expect shown(school) == at_closing
      }

      school.disable(name)
      expect shown(school) == at_closing
    }

    _ = (invited("flo", :student), invited("dirac", :supervisor))
    expect shown(school) == at_closing
  })
}

test "a supervisor who was out at closing stays out of that round" with test_tabs {
  play(() => {
    school = contested_school()
    school.set_side("bohr", none)
    close_round(school.coordinator)
    at_closing = shown(school)
    school.set_side("bohr", :supervisor)
    expect shown(school) == at_closing
    expect at_closing.report.supervisors.map(it => it.name) == ["curie"]

    di = school.people["di"].open_tab("/")
    expect di.texts(css(".missed .badge")) == ["Withdrawn", "Supervisor's load"]
    di.click("Atoms")
    expect di.is_visible("This project has been withdrawn.")
    di.click("All projects")
    expect di.texts(css(".catalog h3")) == ["Radium", "X-rays"]

    bohr = school.people["bohr"]
    expect bohr.open_tab("/").is_visible("You aren't in this round.")
    expect bohr.send(Server.projects.mine()).projects.map(it => it.is_withdrawn) == [true, true]
  })
}

test "a student who becomes a supervisor still sees the place that they got" with test_tabs {
  play(() => {
    school = contested_school()
    close_round(school.coordinator)
    school.set_side("bo", :supervisor)

    bo = school.people["bo"].open_tab("/?round=1")
    expect bo.texts(css(".result h2")) == ["X-rays"]
    expect bo.texts(css(".missed h3")) == ["Radium"]
  })
}

test "everyone's own result stays the same, whichever side they're moved to" {
  play(() => {
    school = contested_school()
    close_round(school.coordinator)
    for name, person in school.people {
      at_closing = person.send(Server.home.overview(1))
      for side in state.Side.all {
        school.set_side(name, side)
        expect person.send(Server.home.overview(1)) == at_closing
      }
    }
  })
}

// Returns the id of Eve's account. She hasn't accepted.
fn invite_eve(school: School, side: state.Side?) -> Text {
  eve = Invitee { name: "Eve Late", email: "eve@example.com" }
  school.coordinator.send(Server.people.invite([eve], side))
  people.id_of(school.coordinator, "eve")
}

test "a closed round still names a student whose invitation is withdrawn" {
  play(() => {
    (school, since) = (contested_school(), checkpoint())
    id = invite_eve(school, :student)
    code = mailed_code("eve", since)
    close_round(school.coordinator)
    at_closing = shown(school)
    school.coordinator.send(Server.people.withdraw(id))
    expect shown(school).sheet.contains("Eve Late")
    expect shown(school) == at_closing

    expect anonymous().send(Server.reset.set_password(code, "a-password")) fails _
    expect invited("eve", :student).0.send(Server.account.me()).name == "eve"
    expect shown(school) == at_closing
  })
}

test "a closed round names an invitee on either side, even one who has since been taken out" {
  play(() => {
    school = contested_school()
    id = invite_eve(school, each(state.Side.all))
    close_round(school.coordinator)
    at_closing = shown(school)
    if each(false, true) { choose_side(school.coordinator, id, none) }
    school.coordinator.send(Server.people.withdraw(id))
    expect shown(school) == at_closing
  })
}
