// The first screen, which shows each person what they have to do next.
import ../../src/account
import ../../src/rounds
import ./layout { Shell }
import ./round_status { RoundStatus }

view HomeScreen() at "/" in Shell {
  live me = await Server.account.me()
  live latest = await Server.rounds.latest()

  <main class="flow">
    if @me.side is none and not @me.is_coordinator {
      <div class="empty">
        <h1>"You're nearly in"</h1>
        <p>
          "The coordinator has to let you in as a student or a supervisor. This page will change when they have."
        </p>
      </div>
    } else if @latest is some(round) {
      <hgroup><h1>{round.schedule.title}</h1><RoundStatus round={round}/></hgroup>
    } else {
      <p class="empty">"The coordinator hasn't opened a round yet."</p>
    }
  </main>
}
