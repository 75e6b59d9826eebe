// The first screen, which shows each person what they have to do next.
import ../../src/rounds
import ./layout { Shell }
import ./round_status { RoundStatus }

view HomeScreen() at "/" in Shell {
  live latest = await Server.rounds.latest()

  <main class="flow">
    if @latest is some(round) {
      <hgroup><h1>{round.schedule.title}</h1><RoundStatus round={round}/></hgroup>
    } else {
      <p class="empty">"The coordinator hasn't opened a round yet."</p>
    }
  </main>
}
