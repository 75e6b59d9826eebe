import test_tabs { css }
import server/scenarios { becomes_true }
import ./closing { close_round }
import ./main { play }
import ./school { contested_school_before_lists }

with scenarios

test "a note is seen by that project's supervisor alone, until it's taken back" with test_tabs {
  play(() => {
    school = contested_school_before_lists()
    radium = school.ids["Radium"]
    di = school.people["di"].open_tab("/projects/{radium}")
    di.type("Your note", "Could we meet?")
    di.click("Send note")

    curie = school.people["curie"].open_tab("/students")
    expect curie.texts(css(".catalog h3")) == ["di", "ann", "bo", "cy", "ed"]
    expect curie.texts(css(".note > *")) == ["About “Radium”", "Could we meet?"]
    expect school.people["bohr"].open_tab("/students").count(css(".note")) == 0
    expect school.people["ann"].send(Server.notes.mine(radium)) == ""

    di.type("Your note", "")
    di.click("Update note")
    expect becomes_true(15s, () => curie.count(css(".note")) == 0)
  })
}

test "only a student sends a note, about a project that's on offer in an open round" {
  play(() => {
    school = contested_school_before_lists()
    school.withdraw("Ether")
    ann = copy school.people["ann"]
    hello: Edit<NoteText> = Edit.of("", "Hello")
    expect ann.send(Server.notes.change(school.ids["Ether"], hello)) fails e and e.kind is :invalid
    sending = Server.notes.change(school.ids["Radium"], hello)
    expect school.people["bohr"].send(sending) fails e and e.kind is :forbidden
    close_round(school.coordinator)
    expect ann.send(sending) fails e and e.message.contains("The round has closed")
  })
}
