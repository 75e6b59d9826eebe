// Where a coordinator sees who will be reminded, and confirms it.
import locale
import widgets/dialog
import widgets/toasts
import ../../src/reminders { Recipient, Reminders }
import ./parts { Contact }

const nobody = "There's nobody to remind."

pub view RemindButton(round: Int) {
  var preview: Reminders? = none

  fn ask() {
    found = await Server.reminders.preview(round)
    if found.named.is_empty() and others_in(found).is_empty() {
      toasts.show(nobody)
    } else {
      @preview = found
    }
  }

  <button on.click={await ask()}>"Send reminders"</button>
  if @preview is some(preview) {
    <ReminderDialog preview={preview} on.close={@preview = none}/>
  }
}

// This sends for the round that was asked about, even if the screen has moved on to the next.
view ReminderDialog(preview: Reminders, on.close) {
  <dialog.Dialog aria-label="Send reminders?" on.close={on.close()}>
    <form
      on.submit={
        sent = await Server.reminders.send(preview.round)
        toasts.show(outcome(sent))
        on.close()
      }
    >
      <h2>"Send reminders?"</h2>
      if preview.named.is_empty() {
        <p>"Nobody needs a reminder to start a list or a ranking."</p>
      } else {
        <p>"Each of these people gets an email that says what's missing, and when it's due."</p>
        <Recipients people={preview.named}/>
      }
      for (who, private) in others_in(preview) key who {
        <p class="alert">
          "Any {who} will be reminded. {private} are private, so they aren't named or counted."
        </p>
      }
      <footer>
        <button type="button" on.click={on.close()}>"Cancel"</button>
        <button class="primary">"Send the emails"</button>
      </footer>
    </form>
  </dialog.Dialog>
}

view Recipients(people: List<Recipient>) {
  <ul class="list recipients" tabindex="0" aria-label="Who will be reminded">
    for person in by_name(people) {
      <li>
        <Contact name={person.name} email={person.email}/>
        <span class="muted">
          {if person.is_student { "No list" } else { "No ranking" }}
        </span>
      </li>
    }
  </ul>
}

fn by_name(take people: List<Recipient>) -> List<Recipient> {
  locale.sort_by(edit people, person => person.name)
  people
}

// The people who would be emailed without being named, each with what's private about them.
fn others_in(reminders: Reminders) -> List<(Text, Text)> {
  var others = List<(Text, Text)>()
  if reminders.may_be_other_students {
    others.push(("student who has listed only withdrawn projects", "Lists"))
  }

  if reminders.may_be_other_supervisors {
    whom = if reminders.stage == :locked { "their applicants" } else { "the round's students" }
    others.push(("supervisor who has ranked none of {whom}", "Rankings"))
  }

  others
}

fn outcome(sent: Reminders) -> Text {
  people = sent.named.size.with_noun("person", "people")
  others = others_in(sent).map(((who, _)) => "any {who}").join(", and ")
  match (sent.named.is_empty(), others.is_empty()) {
    (true, true) => nobody
    (true, false) => "Reminded {others}."
    (false, true) => "Reminded {people}."
    (false, false) => "Reminded {people}. Also reminded {others}."
  }
}
