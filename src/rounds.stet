// A round is one run of the matching. A coordinator opens it, and says when lists are due. If it
// has two stages, they also lock the students' lists before they close it.
import calls { Edit, Seen }
import time
import server/backend { Now, Staff, Tx }
import ./access
import ./round_mail
import ./state { InRound, Loads, Project, Projects, State }

pub type Schedule = state.Schedule
pub type Stage = state.Stage

pub type Kind = follow_up | new_intake

pub data Round {
  key number: Int,
  schedule: Schedule,
  closed_at: Moment?,
  is_follow_up: Bool,
  stage: Stage,
}

pub fn Round.new(number: Int, saved: state.Round) -> Round {
  Round {
    number,
    schedule: saved.schedule,
    closed_at: saved.closed_at,
    is_follow_up: saved.is_follow_up(),
    stage: saved.stage,
  }
}

pub fn newest_first(db: State) -> List<Round> {
  db.rounds.all().reversed().map(row => Round(row.key(), row.value()))
}

export query list(_staff: Staff, db: State) -> List<Round> { newest_first(db) }

// Only the first round can do without a `kind`.
export mutation open(
  _staff: Staff,
  edit db: State,
  edit tx: Tx,
  now: Now,
  schedule: Schedule,
  kind: Kind?,
  is_two_stage: Bool = false,
) {
  last = db.latest_round()
  if db.is_open(last) { fail calls.invalid("A round is already open.") }
  check_not_past(schedule.due, now)
  if last > 0 and kind is none {
    fail calls.invalid("Choose “Follow-up” or “New intake”.", field: "kind")
  }

  stage: Stage = if is_two_stage { :listing } else { :single }
  if kind == :follow_up {
    if last == 0 { fail calls.invalid("There's no round to follow up.") }
    db.rounds.insert(last + 1, state.Round {
      schedule,
      earlier_rounds: db.intake_through(last),
      stage,
    })

    carry_over(edit db, edit tx, last)
  } else {
    db.rounds.insert(last + 1, state.Round { schedule, stage })
  }
}

// Copies a round's projects and loads into the next. That includes those of a supervisor who is
// out, since they may come back.
fn carry_over(edit db: State, edit tx: Tx, last: Int) {
  copies = db.projects_in(last).map(((id, project)) => Project {
    ..project,
    round: last + 1,
    is_withdrawn: not db.is_on_offer(project),
    earlier_ids: project.earlier_ids + [id],
  })

  add_projects(edit db.projects, edit tx, copies)
  copy_loads(edit db.loads, last)
}

fn add_projects(edit projects: Projects, edit tx: Tx, added: [Project]) {
  claim every id: Text {
    identical(projects.row(id), (old projects).row(id))
      or ((old projects).row(id) is none
        and any it in added { identical(projects.row(id), some(it)) })
  }

  for project in added { projects.insert(tx.new_id(), project) }
}

fn copy_loads(edit loads: Loads, last: Int) {
  claim every key: InRound {
    loads.row(key) == (old loads).row(key)
      or (key.0 == last + 1 and loads.row(key) == (old loads).row((last, key.1)))
  }

  for ((_, supervisor_id), load) in loads.all().under(last).to_list() {
    loads.insert((last + 1, supervisor_id), load)
  }
}

export mutation reschedule(
  _staff: Staff,
  edit db: State,
  now: Now,
  number: Int,
  change: Edit<Schedule>,
) -> Schedule {
  saved = access.round_to_change(db, number)
  schedule = change.over(saved.schedule)
  if schedule.due != saved.schedule.due { check_not_past(schedule.due, now) }
  db.rounds.put(number, state.Round { ..saved, schedule })
  schedule
}

// Ends a two-stage round's first stage. `due` is when rankings are due. If another coordinator has
// just moved the date, `seen` keeps this from locking the lists early.
export mutation lock(
  _staff: Staff,
  edit db: State,
  edit tx: Tx,
  now: Now,
  seen: Seen<Round>,
  due: time.Date,
) {
  number = seen.value.number
  var round = access.round_to_change(db, number)
  match round.stage {
    :single => fail calls.invalid("This round doesn't have two stages, so it can't be locked.")
    :locked => fail calls.invalid("Students' lists are already locked.")
    :listing => seen.check_unchanged(Round(number, round))
  }

  check_not_past(due, now)
  round.stage = :locked
  round.schedule.due = due
  db.rounds.put(number, round)
  offering = db.projects_on_offer(number).map(((_, project)) => project.supervisor_id)
  for id in Set.of(offering) { round_mail.queue_lock(edit tx, id) }
}

// The server doesn't know the school's time zone, so a day has only passed once it has everywhere.
fn check_not_past(due: time.Date, now: Moment) {
  if due < time.date(now - 12h) { fail calls.invalid("That date has passed.", field: "due") }
}
