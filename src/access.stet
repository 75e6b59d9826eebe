// Who may see and do what. Queries and mutations get their rows from these functions, and don't
// test the user themselves.
import calls
import server/backend { User }
import ./roles
import ./state { Round, State }

// ## People

pub fn is_coordinator(user: User) -> Bool { roles.with_rank(user.role) is :coordinator }

// Anyone can create an account, so having one doesn't show that someone belongs to the school.
pub fn is_in_school(db: State, user: User) -> Bool {
  is_coordinator(user) or db.participants.has(user.id)
}

// ## Rounds

pub fn round_to_change(db: State, number: Int) -> Round {
  round = db.rounds.get(number) else fail calls.not_found("There's no such round.")
  if round.closed_at is not none { fail calls.forbidden("That round has already closed.") }
  round
}
