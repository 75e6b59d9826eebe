import calls { Edit }
import test_tabs { css }
import server/scenarios { anonymous }
import ./choices { choose }
import ./closing { close_round }
import ./main { play }
import ./people { invited }
import ./projects { advert, advertise, withdraw_project }
import ./rankings { rank }
import ./rounds { opened }
import ./school { contested_school, listed_school }

with scenarios

test "a coordinator sees every placement, and how full each supervisor is" with test_tabs {
  play(() => {
    school = contested_school()
    (dirac, _) = invited("dirac", :supervisor)
    withdraw_project(dirac, advertise(dirac, "Spinors"))
    close_round(school.coordinator)
    tab = school.coordinator.open_tab("/round")
    expect tab.texts(css(".bars dt"))
      == ["1st choice", "2nd choice", "3rd choice", "4th choice", "Not placed"]
    expect tab.texts(css(".bars dd")) == ["1", "1", "0", "1", "2"]
    expect tab.attribute(css(".bars .unplaced i"), "style") == "width: 40%;"
    expect tab.is_visible("3 of 5 students were placed")
    expect tab.texts(css(".loads li > *")) == ["bohr", "1 of 3", "curie", "2 of 2"]
    expect tab.texts(css("tbody td")) == [
      "ann", "Radium", "curie",
      "bo", "X-rays", "curie",
      "cy", "Atoms", "bohr",
      "di", "Not placed", "",
      "ed", "Not placed", "",
    ]
  })
}

test "a second round has its own report, and leaves the first one's alone" with test_tabs {
  play(() => {
    school = contested_school()
    close_round(school.coordinator)
    first = school.coordinator.send(Server.report.of_round(1))
    tab = school.coordinator.open_tab("/round")
    tab.click("Open another round")
    tab.click("New intake")
    tab.type("Title", "Second chance")
    tab.type("Lists are due", "2027-04-01")
    tab.click("Open the round")
    choose(school.people["di"], [advertise(school.people["curie"], "Radon", round: 2)], round: 2)
    rank(school.people["curie"], [school.ids["di"]], round: 2)
    tab.click("Close the round")
    tab.click("Close and assign places")
    expect tab.texts(css("tbody td")) == ["di", "Radon", "curie", "ed", "Not placed", ""]

    tab.click("Spring theses")
    expect tab.is_visible("3 of 5 students were placed")
    later = school.coordinator.send(Server.report.of_round(1))
    expect later.students == first.students and later.supervisors == first.supervisors
  })
}

test "only a coordinator downloads the placements, once there are some" {
  play(() => {
    (school, path) = (contested_school(), "/rounds/1/placements.csv")
    expect school.coordinator.get(path).status() == 404
    close_round(school.coordinator)
    lines = school.coordinator.get(path).body.replace("\"", "").lines()
    expect lines.size == 6
    expect lines[2] == "bo,bo@example.com,X-rays,curie" and lines[4] == "di,di@example.com,,"
    expect school.people["curie"].get(path).status() == 403
      and anonymous().get(path).status() == 401
  })
}

test "the CSV quotes a name, and keeps a title from being run as a formula" {
  play(() => {
    school = listed_school(:single)
    _ = school.people["cy"].send(Server.account.rename(Edit.of("cy", `Cy "Zoë" Ng, Jr`)))
    school.reword("Atoms", advert("=1+1", size: 2))
    school.hand_in("bohr", ["cy"])
    close_round(school.coordinator)
    expect school.coordinator.get("/rounds/1/placements.csv").body.lines()[3]
      == `"Cy ""Zoë"" Ng, Jr","cy@example.com","'=1+1","bohr"`
  })
}

test "a round that had nobody in it has an empty report" with test_tabs {
  play(() => {
    coordinator = opened()
    close_round(coordinator)
    expect coordinator.open_tab("/round").is_visible("0 of 0 students were placed")
  })
}
