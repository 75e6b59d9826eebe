// Where a coordinator runs the round.
import ../../src/people
import ../../src/progress
import ../../src/rounds { Round }
import ./layout { Shell }
import ./open_round { OpenRound }
import ./people_screen { is_waiting }
import ./round_status { RoundStatus }
import ./schedule_forms { OpenRoundForm }

view RoundScreen() at "/round" in Shell {
  live latest = await Server.rounds.latest()
  live progress = await Server.progress.latest()
  live everyone = await Server.people.list()

  <title>"Round"</title>
  <main class="flow">
    if @latest is some(round) {
      if round.closed_at is none {
        <OpenRound round={round} progress={@progress} waiting={@everyone.count(is_waiting)}/>
      } else {
        <ClosedRound round={round}/>
      }
    } else {
      <hgroup>
        <h1>"Open the first round"</h1>
        <p>
          "Supervisors can then advertise their projects, and everyone can start on their list."
        </p>
      </hgroup>
      <OpenRoundForm/>
    }
  </main>
}

view ClosedRound(round: Round) {
  <hgroup><h1>{round.schedule.title}</h1><RoundStatus round={round}/></hgroup>
  <section class="stack">
    <h2>"Open another round"</h2>
    <p class="muted">
      "Do this for next year, or for the students who weren't placed. Those who have a place keep it, and sit out. Projects, loads and lists start empty."
    </p>
    <OpenRoundForm/>
  </section>
}
