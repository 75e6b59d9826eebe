import test_tabs { css }
import server/scenarios { TestClient, anonymous, checkpoint }
import ./account { joined, mailed_code, signed_in }
import ./catalog
import ./choices { ranked }
import ./main { play }
import ./people
import ./reset
import ./rounds { opened }
import ./school { listed_school }
import ./home
import ./progress

// Returns someone whom the coordinator has invited, and their account's id.
pub fn invited(name: Str, side: Side? = none) -> (TestClient, Text) {
  (admin, since) = (signed_in("admin"), checkpoint())
  admin.send(Server.people.invite([Invitee { name, email: "{name}@example.com" }], side))
  anonymous().send(Server.reset.set_password(mailed_code(name, since), "a-password"))
  (signed_in(name), id_of(admin, name))
}

pub fn invited_coordinator(name: Str) -> (TestClient, Text) {
  (client, id) = invited(name)
  signed_in("admin").send(Server.people.set_role(id, :coordinator))
  (client, id)
}

pub fn choose_side(coordinator: TestClient, id: Str, side: Side?) {
  coordinator.send(Server.people.set_side(id, side))
}

pub fn id_of(staff: TestClient, name: Str) -> Text {
  everyone = staff.send(Server.people.list())
  copy (everyone.first_where(it => it.email == "{name}@example.com") else panic("not listed")).id
}

test "a coordinator pastes a class list, and everyone on it is invited" with scenarios, test_tabs {
  play(() => {
    (tab, since) = (signed_in("admin").open_tab("/people"), checkpoint())
    tab.click("Invite people")
    tab.type("Names and addresses", "Ann Lee, ann@example.com\nBo")
    tab.click("Send invitations")
    expect tab.is_visible("Line 2 needs a name and then an address.")
    tab.type("Names and addresses", "Ann Lee, ann@example.com\nMe admin@example.com")
    tab.click("Send invitations")
    expect tab.is_visible("Nobody was invited, since admin@example.com already has an account.")
    tab.type("Names and addresses", "Ann Lee, ann@example.com\n\nBo Ng <bo@example.com>")
    tab.click("Send invitations")
    expect tab.texts(css("tbody strong")) == ["Ann Lee", "Bo Ng", "Coordinator"]

    anonymous().send(Server.reset.set_password(mailed_code("bo", since), "a-password"))
    expect signed_in("bo").send(Server.account.me()).side == :student
  })
}

test "someone who joins sees nothing until they're let in" with scenarios, test_tabs {
  play(() => {
    (coordinator, ann) = (opened(), joined("ann"))
    tab = ann.open_tab("/")
    expect tab.is_visible("You're nearly in") and ann.send(Server.home.overview(none)) is none
    letting_in = Server.people.set_side(id_of(coordinator, "ann"), :supervisor)
    expect ann.send(letting_in) fails e and e.kind is :forbidden

    coordinator.open_tab("/people").click("Let ann@example.com in as a student")
    expect scenarios.becomes_true(15s, () => tab.is_visible("Spring theses"))
    expect ann.send(Server.account.me()).side == :student
  })
}

test "a coordinator turns a stranger away, and withdraws an invitation" with scenarios, test_tabs {
  play(() => {
    (coordinator, stranger) = (signed_in("admin"), joined("mal"))
    coordinator.send(
      Server.people.invite([Invitee { name: "Bo", email: "bo@example.com" }], :student)
    )
    tab = coordinator.open_tab("/people")
    tab.click("Turn mal@example.com away")
    expect stranger.send(Server.account.me()) fails e and e.kind is :signed_out
    expect not tab.is_visible("Waiting to be let in")

    tab.click("Change bo@example.com")
    tab.click("Withdraw invitation")
    expect tab.texts(css("tbody strong")) == ["Coordinator", "mal"]
    expect coordinator.send(Server.progress.latest()).students.is_empty()
  })
}

test "a coordinator promotes someone, demotes them and disables them" with scenarios, test_tabs {
  play(() => {
    (coordinator, (_, id)) = (signed_in("admin"), invited("ann", :supervisor))
    tab = coordinator.open_tab("/people")
    tab.click("Change ann@example.com")
    tab.click("Make a coordinator")
    tab.click("Make them a coordinator")
    ann = signed_in("ann")
    expect ann.send(Server.people.list()).size == 2

    tab.click("Change ann@example.com")
    tab.click("Remove as coordinator")
    expect ann.send(Server.people.list()) fails e and e.kind is :forbidden

    tab.click("Change ann@example.com")
    tab.click("Disable account")
    tab.click("Disable")
    expect ann.send(Server.people.list()) fails e and e.kind is :signed_out
    expect coordinator.send(Server.people.list()).all(person => person.side is none)
    expect coordinator.send(Server.people.set_side(id, :student)) fails e and e.kind is :invalid
  })
}

test "a student who is enabled again has to be let in, and then finds their list"
    with scenarios, test_tabs {
  play(() => {
    school = listed_school(:single)
    school.disable("ann")
    school.enable("ann")
    ann = signed_in("ann")
    expect ann.open_tab("/").is_visible("You're nearly in")
    expect ann.send(Server.catalog.list()) fails e and e.kind is :forbidden
    school.set_side("ann", :student)
    expect ranked(ann.open_tab("/")) == ["Radium", "Atoms"]
  })
}

test "a coordinator can disable another, even the first, but not themselves" with scenarios {
  play(() => {
    ((ann, ann_id), first) = (invited_coordinator("ann"), signed_in("admin"))
    ann.send(Server.people.set_disabled(id_of(ann, "admin"), true))
    expect first.send(Server.people.list()) fails e and e.kind is :signed_out
    expect ann.send(Server.people.set_disabled(ann_id, true)) fails e and e.kind is :forbidden
  })
}

test "a list that gives two people the same address is refused" with scenarios, test_tabs {
  play(() => {
    tab = signed_in("admin").open_tab("/people")
    tab.click("Invite people")
    tab.type("Names and addresses", "Ann Lee, lee@example.com\nBo Lee, lee@example.com")
    tab.click("Send invitations")
    expect tab.texts(css("tbody strong")) == ["Coordinator"]
    expect tab.is_visible("Nobody was invited, since lee@example.com is on the list twice.")
  })
}

// Before the list is pasted, Cy has been invited, and the coordinator has an account.
table Address | written: Str        | mailbox: Str | may_invite: Bool {
  ann         | "ann@example.com"   | "ann"        | true
  loud_ann    | "ANN@Example.com"   | "ann"        | true
  bo          | "bo@example.com"    | "bo"         | true
  cy          | "cy@example.com"    | "cy"         | true
  coordinator | "admin@example.com" | "admin"      | false
  malformed   | "di@"               | "di"         | false
}

type Addresses = List<Address> where it.size <= 4

test "either each line gets its own account, or nobody is invited" (addresses: Addresses)
    with scenarios {
  play(() => {
    coordinator = signed_in("admin")
    coordinator.send(Server.people.invite([Invitee { name: "Cy", email: "cy@example.com" }], none))
    before = coordinator.send(Server.people.list())

    var invitees = List<Invitee>()
    for line, address in addresses {
      invitees.push(Invitee { name: "Line {line}", email: address.written })
    }

    reply = coordinator.post_call(Server.people.invite(invitees, :student))
    after = coordinator.send(Server.people.list())
    if reply.status() == 200 {
      students = after.filter(person => person.side == :student)
      expect students.map(it => (it.name, it.email.lower_ascii())).sorted()
        == invitees.map(it => (Text(it.name), it.email.lower_ascii()))
    } else {
      expect reply.status() == 400 and after == before
    }

    are_distinct = Set.of(addresses.map(it => Text(it.mailbox))).size == addresses.size
    expect (reply.status() == 200) == (are_distinct and addresses.all(it => it.may_invite))
  })
}
