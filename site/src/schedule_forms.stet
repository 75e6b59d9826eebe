// The forms in which a coordinator opens a round, changes its title or its date, and locks its
// lists.
import calls
import editing { Draft }
import router
import widgets/dialog
import ../../src/rounds { Round }
import ./layout { Field }
import ./round_status { whats_due }

pub view OpenRoundForm(is_first: Bool) {
  <form
    on.submit={
      await Server.rounds.open(form)
      router.replace("/round")
    }
  >
    if not is_first { <KindChoice/> }
    <div class="columns">
      <Field label="Title" name="title" placeholder="Master's theses, autumn" required/>
      <Field label="Lists are due" name="due" type="date" required/>
    </div>
    <p class="muted">
      "The date is a reminder. Lists can be changed until you lock them or close the round."
    </p>
    <div class="kinds stack">
      <label>
        <input type="checkbox" name="is_two_stage" aria-describedby="two-stage-hint"/>
        "Show supervisors their applicants"
      </label>
      <small id="two-stage-hint" class="muted">
        "You lock students' lists first. Each supervisor then sees who listed their projects, and can rank them before you close the round. This can't be changed later."
      </small>
    </div>
    <footer><button class="primary">"Open the round"</button></footer>
  </form>
}

view KindChoice() {
  <fieldset class="kinds">
    <legend>"Kind of round"</legend>
    <label>
      <input type="radio" name="kind" value="follow_up" aria-describedby="follow-up-hint"/>
      "Follow-up"
    </label>
    <small id="follow-up-hint" class="muted">
      "For the students who weren't placed. Projects and loads carry over, and the places already given count against them."
    </small>
    <label>
      <input type="radio" name="kind" value="new_intake" aria-describedby="new-intake-hint"/>
      "New intake"
    </label>
    <small id="new-intake-hint" class="muted">
      "For a new year. Projects and loads start afresh, and earlier places don't count."
    </small>
  </fieldset>
}

pub view NextRoundDialog(on.close) {
  <dialog.Dialog aria-label="The next round" on.close={on.close()}>
    <div class="stack">
      <h2>"The next round"</h2>
      <p>
        "Students who have a place keep it, and sit out. Lists start empty. The kind of round can't be changed later."
      </p>
      <OpenRoundForm is_first={false}/>
    </div>
  </dialog.Dialog>
}

pub view ScheduleDialog(round: Round, on.close) {
  var draft = Draft.of(round.schedule)

  <dialog.Dialog aria-label="Change the round" on.close={on.close()}>
    <form
      edits={edit @draft}
      key={round.number}
      on.submit={
        await Server.rounds.reschedule(round.number, form)
        on.close()
      }
    >
      <h2>"Change the round"</h2>
      <Field label="Title" value={edit @draft.title} required/>
      <Field label="{whats_due(round)} are due" type="date" value={edit @draft.due} required/>
      <footer>
        <button type="button" on.click={on.close()}>"Cancel"</button>
        <button class="primary">"Save"</button>
      </footer>
    </form>
  </dialog.Dialog>
}

pub view LockDialog(round: Round, without_list: Int, on.close) {
  live decision = calls.deciding_on(round)

  <dialog.Dialog aria-label="Lock students' lists?" on.close={on.close()}>
    <form
      on.submit={
        await Server.rounds.lock(@decision.seen, form)
        on.close()
      }
    >
      <h2>"Lock students' lists?"</h2>
      if without_list > 0 {
        <p class="alert warning">
          "{without_list.with_noun("student has", "students have")} no list, and won't be able to make one."
        </p>
      }
      <p>
        "Supervisors are emailed, and see who listed their projects. Students can't then change their lists, and nobody can add a project. This can't be undone."
      </p>
      <Field label="Rankings are due" name="due" type="date" required/>
      <footer>
        <button type="button" on.click={on.close()}>"Cancel"</button>
        <button class="primary">"Lock the lists"</button>
      </footer>
    </form>
  </dialog.Dialog>
}
