import locale
import ../../src/rounds { Round }

// Says whether a round is a follow-up, whether it's open, and when lists are due.
pub view RoundStatus(round: Round) {
  var today = locale.local_date(Clock.now())
  live due = round.schedule.due

  <p>
    if round.is_follow_up { <span class="badge primary">"Follow-up"</span> " " }
    if round.closed_at is some(closed_at) {
      <span class="badge">"Closed"</span>
      " Places were assigned on {locale.moment_date(closed_at)}"
    } else if @today is some(day) and day > @due {
      <span class="badge warning">"Still open"</span>
      " Lists were due on {locale.date(@due)}"
    } else {
      <span class="badge success">"Open"</span>
      " Lists are due on {locale.date(@due)}"
    }
  </p>
}

pub view OtherRounds(rounds: List<Round>, link: view(Round)) {
  if not rounds.is_empty() {
    <nav class="row" aria-label="Other rounds">
      <span class="muted">"Other rounds:"</span>
      for other in rounds { link(other) }
    </nav>
  }
}
