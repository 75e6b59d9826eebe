import test_tabs { css }
import server/scenarios
import ./account { joined }
import ./main { play }
import ./people { invited }
import ./projects { advert, advertise, choose_load, withdraw_project }
import ./rounds { opened }

with scenarios

test "a student browses what's on offer, searches it and reads about a project" with test_tabs {
  play(() => {
    coordinator = opened()
    ((curie, _), (bohr, _)) = (invited("curie", :supervisor), invited("bohr", :supervisor))
    choose_load(curie, 3)
    _ = advertise(curie, "Radium", size: 2)
    _ = bohr.send(Server.projects.add(1, Advert { ..advert("Pulsars"), area: :astrophysics }))
    withdraw_project(bohr, advertise(bohr, "Ether"))
    (leaver, leaver_id) = invited("leaver", :supervisor)
    _ = advertise(leaver, "N-rays")
    coordinator.send(Server.people.set_disabled(leaver_id, true))

    tab = invited("ann", :student).0.open_tab("/projects")
    expect tab.texts(css(".catalog h3")) == ["Pulsars", "Radium"]
    tab.type("Area", "astrophysics")
    expect tab.texts(css(".catalog h3")) == ["Pulsars"]
    tab.type("Search projects", "CURIE rad")
    expect tab.is_visible("No project matches that.")
    tab.type("Area", "")
    tab.click("Radium")
    expect tab.is_visible("All about Radium.")
    expect tab.texts(css(".limits dd")) == ["2 students", "3 students"]
  })
}

test "someone who hasn't been let in sees no project" {
  play(() => {
    (_, stranger) = (opened(), joined("mal"))
    id = advertise(invited("curie", :supervisor).0, "Radium")
    expect stranger.send(Server.catalog.list()) fails e and e.kind is :forbidden
    expect stranger.send(Server.catalog.one(id)) fails e and e.kind is :forbidden
  })
}
