// The coordinators' list of accounts. For anyone else the query is refused, and they get the error
// page.
import fields
import icons { Icon }
import extra/data_table { DataTable }
import widgets/dialog
import widgets/menus { MenuItem }
import ../../src/account { Side }
import ../../src/people { Person }
import ./invite_dialog { InviteDialog }
import ./layout { Shell }
import ./parts { Contact }

data PersonRow { name: Text, email: Text, part: Text, person: Person }

PersonRow is fields.Fields

fn PersonRow.new(person: Person) -> PersonRow {
  part = match person.side {
    some(:student) => "Student"
    some(:supervisor) => "Supervisor"
    none => "Not taking part"
  }

  PersonRow { name: person.name, email: person.email, part, person }
}

view PeopleScreen() at "/people" in Shell {
  live everyone = await Server.people.list()
  live columns = [
    data_table.column("name", "Name"),
    data_table.column("email", "Email"),
    data_table.column("part", "Takes part as", filter: true),
    data_table.actions_column("Change"),
  ]
  live waiting = @everyone.filter(is_waiting)
  live rows = @everyone.map(person => PersonRow(person))
  live table = data_table.table(@rows, row => row.person.id, @columns, default_sort: "name")
  var is_inviting = false

  <title>"People"</title>
  <main class="flow">
    <header>
      <hgroup><h1>"People"</h1><p>"Only students and supervisors take part in a round."</p></hgroup>
      <button class="primary" on.click={@is_inviting = true}>"Invite people"</button>
    </header>
    if not @waiting.is_empty() {
      <div class="card stack">
        <h2>"Waiting to be let in"</h2>
        <ul class="list">
          for person in @waiting { <Newcomer person={person}/> }
        </ul>
      </div>
    }
    <DataTable table={@table} label="People">
      view cell(row, field) {
        match field {
          "name" => <NameCell person={row.person}/>
          "actions" => <PersonMenu person={row.person}/>
          else => "{@table.cell_text(row, field)}"
        }
      }
    </DataTable>
    if @is_inviting { <InviteDialog on.close={@is_inviting = false}/> }
  </main>
}

pub fn is_waiting(person: Person) -> Bool {
  person.side is none
    and person.role is :member
    and not person.is_disabled
    and not person.is_invited
}

view NameCell(person: Person) {
  <span class="row">
    <strong>{person.name}</strong>
    if person.role is :coordinator { <span class="badge primary">"Coordinator"</span> }
    if person.is_invited { <span class="badge">"Invited"</span> }
    if person.is_disabled { <span class="badge danger">"Disabled"</span> }
  </span>
}

view Newcomer(person: Person) {
  <li>
    <Contact name={person.name} email={person.email}/>
    <span class="row">
      for side in Side.all {
        <button
          class="small"
          aria-label="Let {person.email} in as a {side.name}"
          on.click={await Server.people.set_side(person.id, side)}
        >
          "Let in as a {side.name}"
        </button>
      }
      <button
        class="ghost small"
        aria-label="Turn {person.email} away"
        on.click={await Server.people.set_disabled(person.id, true)}
      >
        "Turn away"
      </button>
    </span>
  </li>
}

view PersonMenu(person: Person) {
  action promote() {
    skip if running

    detail =
      "They'll be able to close the round, and to remove any other coordinator, including you."
    if await dialog.confirm(
      "Make {person.name} a coordinator?",
      detail,
      accept: "Make them a coordinator",
    ) {
      await Server.people.set_role(person.id, :coordinator)
    }
  }

  action disable() {
    skip if running

    detail = "They'll be signed out, and will no longer take part."
    if await dialog.confirm(
      "Disable {person.name}?",
      detail,
      accept: "Disable",
      is_destructive: true,
    ) {
      await Server.people.set_disabled(person.id, true)
    }
  }

  <menus.Menu class="ghost icon small" aria-label="Change {person.email}">
    view label() { <Icon name={icons.ellipsis}/> }
    if person.is_disabled {
      <MenuItem on.click={Server.people.set_disabled(person.id, false)}>"Enable account"</MenuItem>
    } else {
      <SideChoices person={person}/>
    }
    if not person.is_me and not person.is_disabled {
      <hr/>
      if person.role is :coordinator {
        <MenuItem on.click={Server.people.set_role(person.id, :member)}>
          "Remove as coordinator"
        </MenuItem>
      } else {
        <MenuItem on.click={promote()}>"Make a coordinator"</MenuItem>
      }
      if person.is_invited {
        <MenuItem on.click={Server.people.withdraw(person.id)}>"Withdraw invitation"</MenuItem>
      } else {
        <MenuItem on.click={disable()}>"Disable account"</MenuItem>
      }
    }
  </menus.Menu>
}

view SideChoices(person: Person) {
  for side in Side.all {
    <menus.RadioItem
      checked={person.side == side}
      on.click={Server.people.set_side(person.id, side)}
    >
      "Takes part as a {side.name}"
    </menus.RadioItem>
  }
  <menus.RadioItem checked={person.side is none} on.click={Server.people.set_side(person.id, none)}>
    "Doesn't take part"
  </menus.RadioItem>
}
