// Closing a round, which assigns its places for good. This is the only code that reads everyone's
// lists, and it sends nothing back.
import calls { Seen }
import server/backend { Staff, Tx }
import server/private_rows { Private }
import ./access
import ./matching/deferred_acceptance
import ./matching/market { Market, Places }
import ./matching/obstacles { missed_choices, obstacle }
import ./result_mail
import ./rounds { Round }
import ./state { InRound, Lists, Miss, Outcome, Placement, Roster, State }

// If another coordinator has just moved the date, `seen` keeps this from closing the round early.
export mutation close(_staff: Staff, edit db: State, edit tx: Tx, seen: Seen<Round>) {
  number = seen.value.number
  var round = access.round_to_change(db, number)
  seen.check_unchanged(Round(number, round))

  gathered = gather(db, number)
  places = deferred_acceptance.assign(gathered)
  for student_id, project_id in places {
    supervisor_id = gathered.supervisor_of(project_id)
    db.placements.insert(student_id, Placement { round: number, project_id, supervisor_id })
  }

  for student_id, _ in gathered.choices {
    db.outcomes.insert(
      (number, student_id),
      Private(student_id, outcome(gathered, places, student_id)),
    )
  }

  db.rosters.insert(number, Roster { people: db.participants.all().to_map() })
  round.closed_at = tx.now
  round.placed_by_choice = count_by_choice(gathered, places)
  db.rounds.put(number, round)
  for id in gathered.choices.keys() + gathered.supervisors.keys() { result_mail.queue(edit tx, id) }
}

// Leaves out withdrawn projects, and anyone who no longer takes part.
fn gather(db: State, round: Int) -> Market {
  var gathered = Market {}
  for id in db.students_in(round) { gathered.choices[id] = read_list(db.choices, (round, id)) }
  for (id, project) in db.projects_on_offer(round) {
    supervisor = project.supervisor_id
    gathered.projects[id] = market.Project { supervisor, size: project.advert.size }
    gathered.supervisors[supervisor] = market.Supervisor {
      load: db.load_of(round, supervisor),
      ranking: read_list(db.rankings, (round, supervisor)),
    }
  }

  gathered
}

fn read_list(lists: Lists, key: InRound) -> List<Text> {
  stored = lists.get(key) else return []
  stored.read(private_rows.read_as(key.1))?.ids else panic("a list is saved under its owner's id")
}

fn outcome(gathered: Market, places: Places, student_id: Str) -> Outcome {
  missed = missed_choices(gathered, places, student_id)
  Outcome {
    missed: missed.map(project_id => Miss {
      project_id,
      obstacle: obstacle(gathered, places, project_id),
    }),
  }
}

fn count_by_choice(gathered: Market, places: Places) -> List<Int> {
  choices = places.map((student_id, _) => missed_choices(gathered, places, student_id).size)
  last = choices.max() else return []
  List.filled_by(last + 1, choice => choices.count(got => got == choice))
}
