// Who may see and do what. Queries and mutations get their rows from these functions, and don't
// test the user themselves.
import calls
import server/backend { User }
import server/private_rows { Private }
import ./roles
import ./state { NoteText, Outcome, Placement, Project, Round, State }

// ## People

pub fn is_coordinator(user: User) -> Bool { roles.with_rank(user.role) is :coordinator }

// Anyone can create an account, so having one doesn't show that someone belongs to the school.
pub fn is_in_school(db: State, user: User) -> Bool {
  is_coordinator(user) or db.participants.has(user.id)
}

pub fn check_in_school(db: State, user: User) {
  if not is_in_school(db, user) {
    fail calls.forbidden("The coordinator hasn't let you in yet.")
  }
}

// Callers who take part as a student, and as a supervisor, or who did in the round that they've
// asked about. Only this module can make one.
pub check Student { pub readonly id: Text }
pub check Supervisor { pub readonly id: Text }

pub fn as_student(db: State, user: User) -> Student? {
  claim result?.id
    == if db.participants.row(user.id)?.side == :student { some(user.id) } else { none }

  if db.side_of(user.id) == :student { Student { id: user.id } } else { none }
}

pub fn student(db: State, user: User) -> Student {
  as_student(db, user) else fail calls.forbidden("Only students can do that.")
}

pub fn as_supervisor(db: State, user: User) -> Supervisor? {
  claim result?.id
    == if db.participants.row(user.id)?.side == :supervisor { some(user.id) } else { none }

  if db.side_of(user.id) == :supervisor { Supervisor { id: user.id } } else { none }
}

pub fn supervisor(db: State, user: User) -> Supervisor {
  as_supervisor(db, user) else fail calls.forbidden("Only supervisors can do that.")
}

pub type Part = student(Student) | supervisor(Supervisor) | absent

// A closed round goes by the side that someone was on when it closed, so their result stays theirs.
pub fn part_in(db: State, user: User, round: Int) -> Part {
  if not is_in_school(db, user) { return :absent }
  match db.side_in(round, user.id) {
    some(:student) => :student(Student { id: user.id })
    some(:supervisor) => :supervisor(Supervisor { id: user.id })
    none => :absent
  }
}

// ## Rounds

// Whatever adds to a round asks this first, of the round that the caller's screen showed. That may
// no longer be the latest one.
pub fn check_open(db: State, round: Int) {
  if not db.rounds.has(round) {
    fail calls.forbidden("The coordinator hasn't opened a round yet.")
  }

  if not db.is_open(round) {
    fail calls.forbidden("The round has closed, so that can no longer be changed.")
  }
}

pub fn check_open_to(db: State, me: Student, round: Int) {
  check_open(db, round)
  if not db.is_student_in(round, me.id) {
    fail calls.forbidden("You already have a place, so you aren't in this round.")
  }
}

// Once students' lists are locked, none can be changed. So a new project couldn't be listed, and
// one that was rewritten couldn't be taken off.
pub fn check_unlocked(db: State, round: Int, refused: Str) {
  if db.stage_of(round) == :locked {
    fail calls.forbidden("Students' lists are locked, so {refused}.")
  }
}

pub fn round_to_change(db: State, number: Int) -> Round {
  round = db.rounds.get(number) else fail calls.not_found("There's no such round.")
  if round.closed_at is not none { fail calls.forbidden("That round has already closed.") }
  round
}

// ## Projects

pub fn project(db: State, id: Str) -> Project {
  db.projects.get(id) else fail calls.not_found("There's no such project.")
}

pub fn project_on_offer(db: State, round: Int, id: Str) -> Project {
  saved = project(db, id)
  if saved.round != round or not db.is_on_offer(saved) {
    fail calls.invalid("That project is no longer on offer.")
  }

  saved
}

pub fn own_project(db: State, me: Supervisor, id: Str) -> Project {
  if db.projects.get(id) is some(saved) and saved.supervisor_id == me.id { return saved }
  fail calls.not_found("That isn't one of your projects.")
}

pub fn project_to_change(db: State, me: Supervisor, id: Str) -> Project {
  saved = own_project(db, me, id)
  check_open(db, saved.round)
  saved
}

// ## Notes

pub fn own_note(db: State, me: Student, project_id: Str) -> NoteText {
  db.notes.get((project_id, me.id)) else ""
}

// Each note comes with its author's id.
pub fn notes_on_own_project(db: State, me: Supervisor, project_id: Str) -> List<(Text, Text)> {
  _ = own_project(db, me, project_id)
  db.notes.all().under(project_id).map(row => (row.key().1, Text(row.value())))
}

// ## Placements

pub fn own_placement(db: State, me: Student) -> Placement? { db.placements.get(me.id) }

pub fn students_on_own_project(db: State, me: Supervisor, project_id: Str) -> List<Text> {
  _ = own_project(db, me, project_id)
  db.placements.all_with_key(it => it.project, project_id).keys()
}

// ## Private rows
// main.stet lists every function that can look inside one.

pub fn own_choices(db: State, me: Student, round: Int) -> List<Text> {
  stored = db.choices.get((round, me.id)) else return []
  read_as_student(me, stored)?.ids else panic("a list is saved under its owner's id")
}

pub fn own_outcome(db: State, me: Student, round: Int) -> Outcome? {
  stored = try db.outcomes.get((round, me.id))
  copy read_as_student(me, stored)
}

pub fn own_ranking(db: State, me: Supervisor, round: Int) -> List<Text> {
  stored = db.rankings.get((round, me.id)) else return []
  read_as_supervisor(me, stored)?.ids else panic("a list is saved under its owner's id")
}

pub fn read_as_student<T>(me: Student, stored: Private<T>) -> read T? {
  from stored
  claim (result is not none) == (stored.owner == me.id)

  stored.read(private_rows.read_as(me.id))
}

pub fn read_as_supervisor<T>(me: Supervisor, stored: Private<T>) -> read T? {
  from stored
  claim (result is not none) == (stored.owner == me.id)

  stored.read(private_rows.read_as(me.id))
}
