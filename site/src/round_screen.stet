// Where a coordinator runs the round.
import ../../src/rounds { Round }
import ./layout { Shell }
import ./round_status { RoundStatus }
import ./schedule_forms { OpenRoundForm, ScheduleDialog }

view RoundScreen() at "/round" in Shell {
  live latest = await Server.rounds.latest()

  <title>"Round"</title>
  <main class="flow">
    if @latest is some(round) {
      <OpenRound round={round}/>
    } else {
      <hgroup>
        <h1>"Open the first round"</h1>
        <p>
          "Supervisors can then advertise their projects, and everyone can start on their list."
        </p>
      </hgroup>
      <OpenRoundForm/>
    }
  </main>
}

view OpenRound(round: Round) {
  var is_editing = false

  <header>
    <hgroup><h1>{round.schedule.title}</h1><RoundStatus round={round}/></hgroup>
    <button on.click={@is_editing = true}>"Change title or date"</button>
  </header>
  if @is_editing {
    <ScheduleDialog round={round} on.close={@is_editing = false}/>
  }
}
