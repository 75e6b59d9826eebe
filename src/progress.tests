import test_tabs { css }
import server/scenarios
import ./account { joined }
import ./main { play }
import ./people { invited }
import ./projects { advertise }
import ./rounds { opened }
import ./school { contested_school }

with scenarios

test "a coordinator sees who has made a list, and is warned before closing" with test_tabs {
  play(() => {
    school = contested_school()
    _ = (advertise(invited("dirac", :supervisor).0, "Spinors", size: 3), joined("flo"))
    _ = invited("idle", :supervisor)
    tab = school.coordinator.open_tab("/round")
    expect tab.texts(css(".stats dd")) == ["4 of 5", "2 of 4", "4", "5"]
    expect tab.texts(css(".supervisors tbody td")) == [
      "bohr", "1", "3", "2", "Made",
      "curie", "2", "2", "2", "Made",
      "dirac", "1", "1", "1", "Not yet",
      "idle", "0", "1", "0", "Not yet",
    ]
    expect tab.texts(css(".stragglers strong")) == ["ed"]
    expect tab.has_text(css(".alert"), "1 person is waiting to be let in.")

    tab.click("Close the round")
    expect tab.has_text(css("dialog"), "1 student has no list, and won't be placed.")
    expect tab.has_text(
      css("dialog"),
      "1 supervisor has projects but no ranking, and will get nobody.",
    )
  })
}

test "a round with nobody in it has nothing to count" with test_tabs {
  play(() => {
    expect opened().open_tab("/round").texts(css(".stats dd")) == ["0 of 0", "0 of 0", "0", "0"]
  })
}
