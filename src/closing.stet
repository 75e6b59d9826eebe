// Closing a round, which assigns its places for good. It reads everyone's lists, and sends nothing
// back.
import calls { Seen }
import server/backend { Staff, Tx }
import server/private_rows { Private }
import ./access
import ./fair_closing {
  added_to_project, added_to_supervisor, are_choices_counted, are_choices_of, are_misses_of,
  are_places_counted, are_places_saved, are_reasons_saved, are_supervisors_of, earlier_on_project,
  earlier_with_supervisor, is_closed_fairly, is_market_of, is_project_of, needs_place, saved_misses,
}
import ./matching/deferred_acceptance
import ./matching/market { Market, Places }
import ./matching/obstacles { missed_choices, obstacle }
import ./private_lists { read_list }
import ./round_mail
import ./rounds { Round }
import ./state { InRound, Miss, Outcome, Outcomes, Placement, Placements, Roster, State }

// If another coordinator has just moved the date, `seen` keeps this from closing the round early.
export mutation close(_staff: Staff, edit db: State, edit tx: Tx, seen: Seen<Round>) {
  spec closed = seen.value.number
  claim if succeeds {
    not db.is_open(closed) and is_closed_fairly(old db, db, closed)
  }

  // It saves nothing else, so no list is copied to where others could see it.
  claim identical(db, State {
    ..old db,
    placements: db.placements,
    outcomes: db.outcomes,
    rosters: db.rosters,
    rounds: db.rounds,
  })

  claim every key: Int {
    db.rounds.row(key)?.schedule == (old db).rounds.row(key)?.schedule
  }

  // It's only refused if the round has closed, has yet to be locked, or isn't as the coordinator
  // saw it.
  claim if (old db).rounds.row(closed) is some(saved) and saved.closed_at is none {
    succeeds == (saved.stage != :listing and seen.value == Round(closed, saved))
  }

  number = seen.value.number
  var round = access.round_to_change(db, number)
  if round.stage == :listing {
    fail calls.invalid("Lock students' lists before you close the round.")
  }

  seen.check_unchanged(Round(number, round))

  gathered = gather(db, number)
  places = deferred_acceptance.assign(gathered)
  save_places(edit db.placements, number, gathered, places)
  save_reasons(edit db.outcomes, number, gathered, places)
  db.rosters.insert(number, Roster { people: db.participants.all().to_map() })
  round.closed_at = tx.now
  round.placed_by_choice = count_by_choice(gathered, places)
  db.rounds.put(number, round)
  for id in gathered.choices.keys() + gathered.supervisors.keys() {
    round_mail.queue_result(edit tx, id)
  }
}

// Leaves out withdrawn projects, and anyone who no longer takes part. Places that were given
// earlier in the intake are taken off the limits, so nobody can be displaced from one.
fn gather(db: State, round: Int) -> Market {
  require not db.rosters.has(round)
  claim is_market_of(db, round, result)

  var gathered = Market { choices: gather_choices(db, round) }
  (given, earlier) = (db.placements.all().to_list(), db.earlier_rounds(round))
  offered = db.projects_on_offer(round)
  for done, (id, project) in offered {
    invariant every i in 0..done { gathered.projects.has(offered[i].0) }
    invariant every other, it in gathered.projects { is_project_of(db, round, other, it) }
    invariant every _, it in gathered.projects { gathered.supervisors.has(it.supervisor) }
    invariant are_supervisors_of(db, round, gathered.supervisors)

    supervisor = project.supervisor_id
    on_project = given.count(((_, it)) => project.earlier_ids.has(it.project_id))
    with_them = given.count(((_, it)) => it.supervisor_id == supervisor and earlier.has(it.round))
    prove on_project == earlier_on_project(db, id)
    prove with_them == earlier_with_supervisor(db, round, supervisor)

    gathered.projects[id] = market.Project { supervisor, size: project.advert.size - on_project }
    gathered.supervisors[supervisor] = market.Supervisor {
      load: db.load_of(round, supervisor) - with_them,
      ranking: read_list(db.rankings, (round, supervisor)),
    }
  }

  gathered
}

fn gather_choices(db: State, round: Int) -> Map<Text, List<Text>> {
  proved require not db.rosters.has(round)
  claim are_choices_of(db, round, result)

  students = db.students_in(round)
  prove every id: Text { students.has(id) == needs_place(db, round, id) }
  Map.of(students, id => (id, read_list(db.choices, (round, id))))
}

fn save_places(edit placements: Placements, round: Int, gathered: Market, places: Places) {
  claim are_places_saved(old placements, placements, round, gathered, places)
  claim are_places_counted(old placements, placements, gathered, places)

  for student_id, project_id in places {
    invariant every id: Text {
      added_to_project(old placements, placements, id)
        == places.count((student, held) => not _rest.has(student) and held == id)
    }

    invariant every id: Text {
      added_to_supervisor(old placements, placements, id) == places.count(
        (student, held) => not _rest.has(student) and gathered.supervisor_of(held) == id
      )
    }

    supervisor_id = gathered.supervisor_of(project_id)
    placements.insert(student_id, Placement { round, project_id, supervisor_id })
  }
}

fn save_reasons(edit outcomes: Outcomes, round: Int, gathered: Market, places: Places) {
  claim are_reasons_saved(old outcomes, outcomes, round, gathered, places)

  for student_id, _ in gathered.choices {
    invariant every key: InRound {
      if key.0 == round and gathered.choices.has(key.1) and not _rest.has(key.1) {
        saved_misses(outcomes, key) is some(missed)
          and are_misses_of(gathered, places, key.1, missed)
      } else {
        outcomes.row(key) == (old outcomes).row(key)
      }
    }

    outcomes.insert((round, student_id), Private(student_id, outcome(gathered, places, student_id)))
  }
}

fn outcome(gathered: Market, places: Places, student_id: Str) -> Outcome {
  claim are_misses_of(gathered, places, student_id, result.missed)

  missed = missed_choices(gathered, places, student_id)
  Outcome {
    missed: missed.map(project_id => Miss {
      project_id,
      obstacle: obstacle(gathered, places, project_id),
    }),
  }
}

fn count_by_choice(gathered: Market, places: Places) -> List<Int> {
  claim are_choices_counted(gathered, places, result)

  choices = places.map((student_id, _) => missed_choices(gathered, places, student_id).size)
  last = choices.max() else return []
  List.filled_by(last + 1, choice => choices.count(got => got == choice))
}
