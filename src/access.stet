// Who may see and do what. Queries and mutations get their rows from these functions, and don't
// test the user themselves.
import calls
import server/backend { User }
import ./roles
import ./state { Project, Round, State }

// ## People

pub fn is_coordinator(user: User) -> Bool { roles.with_rank(user.role) is :coordinator }

// Anyone can create an account, so having one doesn't show that someone belongs to the school.
pub fn is_in_school(db: State, user: User) -> Bool {
  is_coordinator(user) or db.participants.has(user.id)
}

pub fn check_in_school(db: State, user: User) {
  if not is_in_school(db, user) {
    fail calls.forbidden("The coordinator hasn't let you in yet.")
  }
}

// A caller who takes part as a supervisor. Only this module can make one.
pub check Supervisor { pub readonly id: Text }

pub fn supervisor(db: State, user: User) -> Supervisor {
  if db.side_of(user.id) != :supervisor { fail calls.forbidden("Only supervisors can do that.") }
  Supervisor { id: user.id }
}

// ## Rounds

// The number of the round that's open. Whatever adds to a round asks for this first.
pub fn open_round(db: State) -> Int {
  round = db.latest_round()
  if round == 0 {
    fail calls.forbidden("The coordinator hasn't opened a round yet.")
  }

  check_open(db, round)
  round
}

fn check_open(db: State, round: Int) {
  if not db.is_open(round) {
    fail calls.forbidden("The round has closed, so that can no longer be changed.")
  }
}

pub fn round_to_change(db: State, number: Int) -> Round {
  round = db.rounds.get(number) else fail calls.not_found("There's no such round.")
  if round.closed_at is not none { fail calls.forbidden("That round has already closed.") }
  round
}

// ## Projects

pub fn project(db: State, id: Str) -> Project {
  db.projects.get(id) else fail calls.not_found("There's no such project.")
}

pub fn own_project(db: State, me: Supervisor, id: Str) -> Project {
  if db.projects.get(id) is some(saved) and saved.supervisor_id == me.id { return saved }
  fail calls.not_found("That isn't one of your projects.")
}

pub fn project_to_change(db: State, me: Supervisor, id: Str) -> Project {
  saved = own_project(db, me, id)
  check_open(db, saved.round)
  saved
}
