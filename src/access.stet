// Who may see and do what. Queries and mutations get their rows from these functions, and don't
// test the user themselves.
import calls
import ./state { Round, State }

// ## Rounds

pub fn round_to_change(db: State, number: Int) -> Round {
  round = db.rounds.get(number) else fail calls.not_found("There's no such round.")
  if round.closed_at is not none { fail calls.forbidden("That round has already closed.") }
  round
}
