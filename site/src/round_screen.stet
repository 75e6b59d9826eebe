// Where a coordinator runs the round. Once it has closed, this leads on to its placements.
import router
import ../../src/people
import ../../src/progress
import ../../src/rounds
import ./layout { Shell }
import ./open_round { OpenRound }
import ./people_screen { is_waiting }
import ./round_status { OtherRounds }
import ./schedule_forms { OpenRoundForm }

view RoundScreen() at "/round" in Shell {
  live all_rounds = await Server.rounds.list()
  live progress = await Server.progress.latest()
  live everyone = await Server.people.list()
  live latest = @all_rounds.first()

  task go_to_placements {
    restart on @latest

    if @latest is some(round) and round.closed_at is not none {
      router.replace("/round/{round.number}")
    }
  }

  <title>"Round"</title>
  <main class="flow">
    match @latest {
      none => <FirstRound/>
      some(round) => if round.closed_at is none {
        <OpenRound round={round} progress={@progress} waiting={@everyone.count(is_waiting)}/>
        <OtherRounds rounds={@all_rounds[1..]}>
          view link(other) { <a href="/round/{other.number}">{other.schedule.title}</a> }
        </OtherRounds>
      }
    }
  </main>
}

view FirstRound() {
  <hgroup>
    <h1>"Open the first round"</h1>
    <p>
      "Supervisors can then advertise their projects, and everyone can start on their list. "
      <a href="/people">"Invite them"</a> " now or later."
    </p>
  </hgroup>
  <div class="card"><OpenRoundForm is_first={true}/></div>
}
