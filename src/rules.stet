// The rules about saved data. They run after every change, whichever mutation made it, and if one
// is broken, nothing is saved. Those that say `keeps_rule` are also proved for every mutation.
part of state

pub State is saved_state.Stored {
  keeps_members = true
  keeps_jobs = true
  staff_role = Role.coordinator.rank()

  fn rules(before: State, after: State, edit tx: Tx) {
    // A new table won't compile until it's listed here.
    State {
      names,
      participants,
      profiles,
      rounds,
      projects,
      notes,
      loads,
      choices,
      rankings,
      outcomes,
      placements,
    } = after

    is_coordinator = tx.role >= Role.coordinator.rank()

    only_own_name = names.all_changes(before.names, (id, _, _) => id == tx.user_id)
    tx.guard_rule("only a coordinator sets someone else's name", only_own_name or is_coordinator)

    kept_admissions = tx.keeps_rule(
      "only a coordinator lets people take part",
      participants.all_changes(before.participants, (_, _, _) => is_coordinator),
    )
    proved require kept_admissions

    kept_profiles = tx.keeps_rule(
      "only a student changes their profile",
      profiles.all_changes(before.profiles, (id, _, _) => id == tx.user_id),
    )
    proved require kept_profiles

    kept_coordinated = tx.keeps_rule(
      "only a coordinator opens, changes or closes a round",
      rounds.all_changes(before.rounds, (_, _, _) => is_coordinator),
    )
    proved require kept_coordinated

    kept_final = tx.keeps_rule(
      "a closed round never changes",
      rounds.all_old_rows(before.rounds, round => round.closed_at is none),
    )
    proved require kept_final

    last = before.latest_round()
    one_at_a_time = rounds.all_changes(before.rounds, (number, was, now) => {
      now is not none and (was is not none or (number == last + 1 and not after.is_open(last)))
    })

    tx.guard_rule("each round opens after the last has closed, and is kept", one_at_a_time)

    only_own_projects = projects.all_changes(before.projects, (_, was, now) => {
      project = now else return false
      stays_put = was is none or (was?.round, was?.supervisor_id) == (project.round, tx.user_id)
      stays_put
        and before.may_write(tx.user_id, :supervisor, (project.round, project.supervisor_id))
    })

    kept_projects = tx.keeps_rule(
      "only its supervisor changes a project, and only while its round is open",
      only_own_projects,
    )
    proved require kept_projects

    only_own_notes = notes.all_changes(before.notes, ((project_id, student_id), _, _) => {
      before.projects.get(project_id) is some(project)
        and before.may_write(tx.user_id, :student, (project.round, student_id))
    })

    kept_notes = tx.keeps_rule(
      "only a student changes their note, and only while its round is open",
      only_own_notes,
    )
    proved require kept_notes

    kept_loads = tx.keeps_rule(
      "only a supervisor changes their load, and only while its round is open",
      loads.all_changes(
        before.loads,
        (key, _, _) => before.may_write(tx.user_id, :supervisor, key),
      ),
    )
    proved require kept_loads

    kept_choices = tx.keeps_rule(
      "only a student changes their list, and only while its round is open",
      before.allows_lists(tx.user_id, :student, before.choices, choices),
    )
    proved require kept_choices

    kept_rankings = tx.keeps_rule(
      "only a supervisor changes their ranking, and only while its round is open",
      before.allows_lists(tx.user_id, :supervisor, before.rankings, rankings),
    )
    proved require kept_rankings

    made_at_closing = placements.all_changes(before.placements, (_, was, now) => {
      was is none and now is some(placement) and is_closing(before, after, placement.round)
    })
      and outcomes.all_changes(
        before.outcomes,
        (key, was, _) => was is none and is_closing(before, after, key.0),
      )
    kept_results =
      tx.keeps_rule("results are made as their round closes, and never change", made_at_closing)
    proved require kept_results

    // The matching is proved to keep the next three. These check that it was given the right lists
    // and limits, and that its answer was saved correctly.
    within_sizes = placements.all_new_values(
      before.placements,
      it => it.project_id,
      id => {
        projects.get(id) is some(project)
          and placements.count_by(it => it.project, id) <= project.advert.size
      },
    )
    tx.guard_rule("no project gets more students than its size", within_sizes)

    within_loads = placements.all_new_values(
      before.placements,
      it => (it.round, it.supervisor_id),
      key => {
        placements.count_by(it => it.supervisor, key) <= after.load_of(key.0, key.1)
      },
    )
    tx.guard_rule("no supervisor gets more students than their load", within_loads)

    is_mutual = placements.all_changes(before.placements, (student_id, _, now) => {
      Placement { round, project_id, supervisor_id } = now else return true
      project = projects.get(project_id) else return false
      (project.round, project.supervisor_id, project.is_withdrawn) == (round, supervisor_id, false)
        and is_listed(choices, (round, student_id), project_id)
        and is_listed(rankings, (round, supervisor_id), student_id)
    })

    tx.guard_rule("nobody is placed with someone they left off their list", is_mutual)
  }
}

// Whether the row is the user's own, in a round that's open, and they're on the side that has such
// rows.
fn State.may_write(self, user_id: Str, side: Side, key: InRound) -> Bool {
  (round, owner_id) = key
  owner_id == user_id and @side_of(user_id) == side and @is_open(round)
}

fn State.allows_lists(self, user_id: Str, side: Side, before: Lists, after: Lists) -> Bool {
  after.all_changes(before, (key, _, now) => {
    @may_write(user_id, side, key) and (now is none or now?.owner == user_id)
  })
}

fn is_closing(before: State, after: State, round: Int) -> Bool {
  before.is_open(round) and after.rounds.get(round)?.closed_at is not none
}

fn is_listed(lists: Lists, key: InRound, id: Str) -> Bool {
  stored = lists.get(key) else return false
  stored.read(private_rows.read_as(key.1)) is some(list) and list.ids.has(id)
}
