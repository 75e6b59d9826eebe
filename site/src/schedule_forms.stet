// The forms in which a coordinator opens a round, and changes its title or its date.
import editing { Draft }
import router
import widgets/dialog
import ../../src/rounds { Round }
import ./layout { Field }

pub view OpenRoundForm() {
  <form
    on.submit={
      await Server.rounds.open(form)
      router.replace("/round")
    }
  >
    <div class="columns">
      <Field label="Title" name="title" placeholder="Master's theses, autumn" required/>
      <Field label="Lists are due" name="due" type="date" required/>
    </div>
    <p class="muted">"The date is a reminder. Lists can be changed until you close the round."</p>
    <footer><button class="primary">"Open the round"</button></footer>
  </form>
}

pub view NextRoundDialog(on.close) {
  <dialog.Dialog aria-label="The next round" on.close={on.close()}>
    <div class="stack">
      <h2>"The next round"</h2>
      <p>
        "Open one for next year, or for the students who weren't placed. Those who have a place keep it, and sit out. Projects, loads and lists start empty."
      </p>
      <OpenRoundForm/>
    </div>
  </dialog.Dialog>
}

pub view ScheduleDialog(round: Round, on.close) {
  var draft = Draft.of(round.schedule)

  <dialog.Dialog aria-label="Change the round" on.close={on.close()}>
    <form
      edits={edit @draft}
      key={round.number}
      on.submit={
        await Server.rounds.reschedule(round.number, form)
        on.close()
      }
    >
      <h2>"Change the round"</h2>
      <Field label="Title" value={edit @draft.title} required/>
      <Field label="Lists are due" type="date" value={edit @draft.due} required/>
      <footer>
        <button type="button" on.click={on.close()}>"Cancel"</button>
        <button class="primary">"Save"</button>
      </footer>
    </form>
  </dialog.Dialog>
}
