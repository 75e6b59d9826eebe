import locale
import ../../src/rounds { Round }

// What a round's date is for.
pub fn whats_due(round: Round) -> Str {
  if round.stage == :locked { "Rankings" } else { "Lists" }
}

// Says whether a round is a follow-up, whether it's open or locked, and what's due when.
pub view RoundStatus(round: Round) {
  var today = locale.local_date(Clock.now())
  live due = round.schedule.due

  <p>
    if round.is_follow_up { <span class="badge primary">"Follow-up"</span> " " }
    if round.stage == :locked and round.closed_at is none {
      <span class="badge">"Lists locked"</span> " "
    }
    if round.closed_at is some(closed_at) {
      <span class="badge">"Closed"</span>
      " Places were assigned on {locale.moment_date(closed_at)}"
    } else if @today is some(day) and day > @due {
      <span class="badge warning">"Still open"</span>
      " {whats_due(round)} were due on {locale.date(@due)}"
    } else {
      <span class="badge success">"Open"</span>
      " {whats_due(round)} are due on {locale.date(@due)}"
    }
  </p>
}

pub view OtherRounds(rounds: List<Round>, link: view(Round)) {
  if not rounds.is_empty() {
    <nav class="row" aria-label="Other rounds">
      <span class="muted">"Other rounds:"</span>
      for other in rounds { link(other) }
    </nav>
  }
}
