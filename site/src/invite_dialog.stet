// Inviting one person, or a whole class list at once.
import calls
import widgets/dialog
import widgets/toasts
import ../../src/account { Side, UserName }
import ../../src/people { Invitee }

pub view InviteDialog(on.close) {
  fn send(lines: Text, side: Side?) {
    invitees = read_invitees(lines)
    await Server.people.invite(invitees, side)
    toasts.show("Sent {invitees.size.with_noun("invitation", "invitations")}.", kind: :success)
  }

  <dialog.Dialog aria-label="Invite people" on.close={on.close()}>
    <form
      on.submit={
        await send(form)
        on.close()
      }
    >
      <h2>"Invite people"</h2>
      <p class="muted">
        "Put each person on a line, or paste two columns from a spreadsheet. Each gets a link by email, with which they choose a password."
      </p>
      <div>
        <label>
          "Names and addresses"
          <textarea
            name="lines"
            rows="5"
            placeholder="Lise Meitner, lise@example.edu"
            required
          ></textarea>
        </label>
      </div>
      <label>
        "They take part as"
        <select name="side" value="student">
          <option value="student">"Students"</option>
          <option value="supervisor">"Supervisors"</option>
          <option value="">"Neither, for now"</option>
        </select>
      </label>
      <footer>
        <button type="button" on.click={on.close()}>"Cancel"</button>
        <button class="primary">"Send invitations"</button>
      </footer>
    </form>
  </dialog.Dialog>
}

fn read_invitees(lines: Str) -> List<Invitee> {
  var invitees = List<Invitee>()
  for index, line in lines.lines() {
    if line.is_blank() { continue }
    problem = "Line {index + 1} needs a name and then an address."
    invitees.push(read_invitee(line) else fail calls.invalid(problem, field: "lines"))
  }

  invitees
}

fn read_invitee(line: Str) -> Invitee? {
  var spaced = Text(line)
  for separator in [",", ";", "<", ">", "\""] { spaced = spaced.replace(separator, " ") }
  words = spaced.words().list()
  email = try words.last()
  if not email.has('@') or words.count(word => word.has('@')) > 1 { return none }
  Invitee { name: try UserName.of(words[..words.size - 1].join(" ")), email }
}

const lise = Invitee { name: "Lise Meitner", email: "lise@example.edu" }
expect read_invitee("Lise Meitner\tlise@example.edu") == lise
expect read_invitee(`"Lise Meitner" <lise@example.edu>;`) == lise

expect read_invitee(each("lise@example.edu", "Lise", "Al al@example.edu, Bo bo@example.edu"))
  is none
