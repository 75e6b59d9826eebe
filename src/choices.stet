// A student's private list of projects, with the one that they want most first.
import calls
import server/backend { User }
import ../share/ordering { Change }
import ./access { Student }
import ./catalog { Listing }
import ./private_lists { save_list, saved_list }
import ./state { Stage, State }

pub data Choices {
  round: Int,
  stage: Stage,
  may_change: Bool,
  may_send_notes: Bool,
  listings: List<Listing>,
}

pub fn Choices.new(db: State, me: Student, round: Int) -> Choices {
  (stage, is_open_to_me) =
    (db.stage_of(round), db.is_open(round) and db.is_student_in(round, me.id))
  Choices {
    round,
    stage,
    may_change: is_open_to_me and stage != :locked,
    may_send_notes: is_open_to_me,
    listings: access.own_choices(db, me, round).map(id => catalog.listing(db, id)),
  }
}

// The list for the latest round, or none for someone who isn't a student.
export query mine(user: User, db: State) -> Choices? {
  Choices(db, try access.as_student(db, user), db.latest_round())
}

export mutation change(user: User, edit db: State, round: Int, step: Change) {
  spec key = (round, user.id)
  claim if succeeds {
    ordering.changed(saved_list(old db.choices, key), step) == saved_list(db.choices, key)
  }

  me = access.student(db, user)
  access.check_open_to(db, me, round)
  access.check_unlocked(db, round, "yours can no longer be changed")
  if step is :add(id) { _ = access.project_on_offer(db, round, id) }
  ids = ordering.changed(access.own_choices(db, me, round), step)
    else fail calls.invalid("Your list has been changed somewhere else, so nothing was moved.")
  save_list(edit db.choices, (round, me.id), ids)
}
