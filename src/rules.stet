// The rules about saved data. They run after every change, whichever mutation made it, and if one
// is broken, nothing is saved. Those that say `keeps_rule` are also proved for every mutation.
part of state

pub State is saved_state.Stored {
  keeps_members = true
  keeps_jobs = true
  staff_role = Role.coordinator.rank()

  fn rules(before: State, after: State, edit tx: Tx) {
    // A new table won't compile until it's listed here, as a reminder to give it a rule.
    State {
      names,
      participants,
      profiles,
      rounds,
      rosters,
      loads: _,
      choices,
      rankings,
      projects: _,
      notes: _,
      outcomes,
      placements,
      handed_over: _,
    } = after

    (user, is_coordinator) = (tx.user_id, tx.role >= Role.coordinator.rank())

    kept_admissions = tx.keeps_rule(
      "only a coordinator lets people take part",
      participants.all_changes(before.participants, (_, _, _) => is_coordinator),
    )
    proved require kept_admissions

    kept_profiles = tx.keeps_rule(
      "only a student changes their profile",
      profiles.all_changes(before.profiles, (id, _, _) => id == user),
    )
    proved require kept_profiles

    kept_rounds = tx.keeps_rule(
      "only a coordinator opens or changes a round, and a closed one never changes",
      rounds.all_changes(before.rounds, (_, was, _) => is_coordinator and was?.closed_at is none),
    )
    proved require kept_rounds

    kept_offers = tx.keeps_rule(
      "only a supervisor changes their projects and load, and only in an open round",
      are_own_projects(before, after, user) and are_own_loads(before, after, user),
    )
    proved require kept_offers

    kept_lists = tx.keeps_rule(
      "only its author changes a list or a note, and only in an open round",
      before.allows_lists(user, :student, before.choices, choices)
        and before.allows_lists(user, :supervisor, before.rankings, rankings)
        and are_own_notes(before, after, user),
    )
    proved require kept_lists

    placed_at_closing = placements.all_changes(before.placements, (_, was, now) => {
      was is none and now is some(placement) and is_closing(before, after, placement.round)
    })

    explained_at_closing = outcomes.all_changes(before.outcomes, (key, was, _) => {
      was is none and is_closing(before, after, key.0)
    })

    listed_at_closing = rosters.all_changes(before.rosters, (round, was, _) => {
      was is none and is_closing(before, after, round)
    })

    kept_results = tx.keeps_rule(
      "results are made as their round closes, and never change",
      placed_at_closing and explained_at_closing and listed_at_closing,
    )
    proved require kept_results

    // No mutation closes a round in any other way. This is proved, and has no guard.
    if not tx.skips_proof {
      proved require every round: Int {
        if is_closing(before, after, round) { is_closed_fairly(before, after, round) }
      }
    }

    only_own_name = names.all_changes(before.names, (id, _, _) => id == user)
    kept_names =
      tx.keeps_rule("only a coordinator sets someone else's name", only_own_name or is_coordinator)
    proved require kept_names

    kept_record = tx.keeps_rule(
      "everyone who was in a closed round keeps a name",
      names.all_changes(
        before.names,
        (id, _, now) => now is not none or not after.was_in_closed_round(id),
      ),
    )
    proved require kept_record

    kept_turns = tx.keeps_rule(
      "each round opens after the last has closed, and is kept",
      are_in_turn(before, after),
    )
    proved require kept_turns

    kept_intakes = tx.keeps_rule(
      "a round starts an intake or joins the last round's, and stays in it",
      are_in_intakes(before, after),
    )
    proved require kept_intakes

    kept_stages = tx.keeps_rule(
      "only a two-stage round is locked, for good, and it isn't closed until it has been",
      are_stages_in_order(before, after),
    )
    proved require kept_stages

    kept_locked_lists = tx.keeps_rule(
      "once a round is locked, no student's list changes",
      are_locked_lists_kept(before, after),
    )
    proved require kept_locked_lists

    kept_locked_projects = tx.keeps_rule(
      "once a round is locked, its projects are only resized, withdrawn or restored",
      are_locked_projects_kept(before, after),
    )
    proved require kept_locked_projects

    kept_places = tx.keeps_rule(
      "no size or load is set below the students that it already has",
      are_earlier_places_kept(before, after),
    )
    proved require kept_places

    // promises.stet proves that closing keeps the next three. They're checked as well, since these
    // also count any rows that an earlier release saved.
    tx.guard_rule(
      "no project gets more students than its size",
      all_placed(before, after, fits_project),
    )
    tx.guard_rule(
      "no supervisor gets more students than their load",
      all_placed(before, after, fits_load),
    )
    tx.guard_rule(
      "nobody is placed with someone they left off their list",
      all_placed(before, after, is_mutual),
    )
  }
}

// ## Who may change what

// Whether the row is the user's own, in a round that's open, and they're on the side that has such
// rows.
fn State.may_write(self, user_id: Str, side: Side, key: InRound) -> Bool {
  (round, owner_id) = key
  owner_id == user_id and @side_of(user_id) == side and @is_open(round)
}

fn State.allows_lists(self, user_id: Str, side: Side, before: Lists, after: Lists) -> Bool {
  after.all_changes(before, (key, _, now) => {
    @may_write(user_id, side, key) and (now is none or now?.owner == user_id)
  })
}

fn are_own_projects(before: State, after: State, user_id: Str) -> Bool {
  after.projects.all_changes(before.projects, (_, was, now) => {
    project = now else return false
    if was is none and is_carried_over(before, after, project) { return true }
    Project { round, supervisor_id, earlier_ids, .. } = project
    stays_put = was is none or (was?.round, was?.supervisor_id) == (round, supervisor_id)
    keeps_its_past = earlier_ids == (was?.earlier_ids else [])
    stays_put and keeps_its_past and before.may_write(user_id, :supervisor, (round, supervisor_id))
  })
}

// A follow-up is opening with this project, just as the last round left it.
fn is_carried_over(before: State, after: State, project: Project) -> Bool {
  last_id = project.earlier_ids.last() else return false
  last = before.projects.get(last_id) else return false
  is_opening_follow_up(before, after, project.round)
    and project.round == last.round + 1
    and (project.supervisor_id, project.advert) == (last.supervisor_id, last.advert)
    and project.is_withdrawn != before.is_on_offer(last)
    and project.earlier_ids == last.earlier_ids + [last_id]
}

fn are_own_loads(before: State, after: State, user_id: Str) -> Bool {
  after.loads.all_changes(before.loads, ((round, id), _, now) => {
    before.may_write(user_id, :supervisor, (round, id))
      or (is_opening_follow_up(before, after, round) and now == before.loads.get((round - 1, id)))
  })
}

fn are_own_notes(before: State, after: State, user_id: Str) -> Bool {
  after.notes.all_changes(before.notes, ((project_id, student_id), _, _) => {
    project = before.projects.get(project_id) else return false
    before.may_write(user_id, :student, (project.round, student_id))
  })
}

// ## Rounds and their results

fn are_in_turn(before: State, after: State) -> Bool {
  last = before.latest_round()
  after.rounds.all_changes(before.rounds, (number, was, now) => {
    now is not none and (was is not none or (number == last + 1 and not after.is_open(last)))
  })
}

fn are_in_intakes(before: State, after: State) -> Bool {
  after.rounds.all_changes(before.rounds, (number, was, now) => {
    round = now else return true
    if was is some(saved) { return round.earlier_rounds == saved.earlier_rounds }
    last = number - 1
    not round.is_follow_up() or round.earlier_rounds == before.earlier_rounds(last) + [last]
  })
}

fn are_stages_in_order(before: State, after: State) -> Bool {
  after.rounds.all_changes(before.rounds, (_, was, now) => {
    round = now else return true
    match was?.stage {
      none => round.stage != :locked
      some(:listing) => round.stage != :single and round.closed_at is none
      some(stage) => round.stage == stage
    }
  })
}

fn are_locked_lists_kept(before: State, after: State) -> Bool {
  after.choices.all_changes(before.choices, ((round, _), _, _) => before.stage_of(round) != :locked)
}

// No project is added or removed. This names what may change in one, so a field that's added later
// is locked too.
fn are_locked_projects_kept(before: State, after: State) -> Bool {
  after.projects.all_changes(before.projects, (_, was, now) => {
    listed = was else {
      added = now else return true
      return before.stage_of(added.round) != :locked
    }

    if before.stage_of(listed.round) != :locked { return true }
    project = now else return false
    project == Project {
      ..listed,
      advert: Advert { ..listed.advert, size: project.advert.size },
      is_withdrawn: project.is_withdrawn,
    }
  })
}

fn is_opening_follow_up(before: State, after: State, round: Int) -> Bool {
  not before.rounds.has(round) and after.rounds.get(round) is some(opened) and opened.is_follow_up()
}

fn is_closing(before: State, after: State, round: Int) -> Bool {
  before.is_open(round) and after.rounds.get(round)?.closed_at is not none
}

// This is about edits. A follow-up's copies have the limits that the last round closed within.
fn are_earlier_places_kept(before: State, after: State) -> Bool {
  in_sizes = after.projects.all_changes(before.projects, (_, was, now) => {
    project = now else return true
    was is none or was?.advert.size == project.advert.size or before.places_left(project) >= 0
  })

  in_sizes and after.loads.all_changes(before.loads, ((round, id), _, _) => {
    not before.is_open(round) or after.load_left(round, id) >= 0
  })
}

// Tests each placement that has just been made, along with its student's id.
fn all_placed(before: State, after: State, rule: fn(State, Str, Placement) -> Bool) -> Bool {
  after.placements.all_changes(before.placements, (student_id, _, now) => {
    rule(after, student_id, now else return true)
  })
}

fn fits_project(db: State, _student_id: Str, placement: Placement) -> Bool {
  project = db.projects.get(placement.project_id) else return false
  db.placements.count_by(it => it.project, placement.project_id) <= db.places_left(project)
}

fn fits_load(db: State, _student_id: Str, placement: Placement) -> Bool {
  Placement { round, supervisor_id, .. } = placement
  db.placements.count_by(it => it.supervisor, (round, supervisor_id))
    <= db.load_left(round, supervisor_id)
}

fn is_mutual(db: State, student_id: Str, placement: Placement) -> Bool {
  Placement { round, project_id, supervisor_id } = placement
  project = db.projects.get(project_id) else return false
  (project.round, project.supervisor_id, project.is_withdrawn) == (round, supervisor_id, false)
    and is_listed(db.choices, (round, student_id), project_id)
    and is_listed(db.rankings, (round, supervisor_id), student_id)
}

fn is_listed(lists: Lists, key: InRound, id: Str) -> Bool {
  stored = lists.get(key) else return false
  stored.read(private_rows.read_as(key.1)) is some(list) and list.ids.has(id)
}
