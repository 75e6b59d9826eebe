// Where a coordinator runs the round.
import calls
import widgets/dialog
import ../../src/closing
import ../../src/rounds { Round }
import ./layout { Shell }
import ./round_status { RoundStatus }
import ./schedule_forms { OpenRoundForm, ScheduleDialog }

view RoundScreen() at "/round" in Shell {
  live latest = await Server.rounds.latest()

  <title>"Round"</title>
  <main class="flow">
    if @latest is some(round) {
      if round.closed_at is none {
        <OpenRound round={round}/>
      } else {
        <ClosedRound round={round}/>
      }
    } else {
      <hgroup>
        <h1>"Open the first round"</h1>
        <p>
          "Supervisors can then advertise their projects, and everyone can start on their list."
        </p>
      </hgroup>
      <OpenRoundForm/>
    }
  </main>
}

view OpenRound(round: Round) {
  live decision = calls.deciding_on(round)
  var is_editing = false

  action close() {
    skip if running

    detail = "Every list is locked, and everyone sees their result at once. This can't be undone."
    if await dialog.confirm(
      "Close {round.schedule.title}?",
      detail,
      accept: "Close and assign places",
    ) {
      await Server.closing.close(@decision.seen)
    }
  }

  <header>
    <hgroup><h1>{round.schedule.title}</h1><RoundStatus round={round}/></hgroup>
    <button on.click={@is_editing = true}>"Change title or date"</button>
    <button class="primary" on.click={close()}>"Close the round"</button>
  </header>
  if @is_editing {
    <ScheduleDialog round={round} on.close={@is_editing = false}/>
  }
}

view ClosedRound(round: Round) {
  <hgroup><h1>{round.schedule.title}</h1><RoundStatus round={round}/></hgroup>
  <section class="stack">
    <h2>"Open another round"</h2>
    <p class="muted">
      "Do this for next year, or for the students who weren't placed. Those who have a place keep it, and sit out. Projects, loads and lists start empty."
    </p>
    <OpenRoundForm/>
  </section>
}
