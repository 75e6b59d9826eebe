// Proves that a closed round is shown as it was when it closed, whoever takes part by now. Nothing
// calls this code, and `stet prove` proves it.
import server/backend { User }
import ./applications { has_applied }
import ./catalog
import ./fair_closing { is_closed_fairly, needs_place, offered_project }
import ./home
import ./private_lists { saved_list }
import ./state { State }

// The round closed between `before` and `closed`, and `later` is any time after that. State.rules
// keeps a closed round's roster and projects as they are, and anything else may have changed.
spec fn is_later(before: State, closed: State, later: State, round: Int) -> Bool {
  is_closed_fairly(before, closed, round)
    and identical(later.rosters.row(round), closed.rosters.row(round))
    and every id: Text {
      if later.projects.row(id)?.round == round or before.projects.row(id)?.round == round {
        identical(later.projects.row(id), before.projects.row(id))
      }
    }
}

pub proof fn people_stay(before: State, closed: State, later: State, round: Int, id: Str) {
  require is_later(before, closed, later, round)
  claim later.participant_in(round, id) == before.participants.row(id)
  claim later.people_in(round).has(id) == before.participants.has(id)
}

// The Projects screen has just the projects that the matching was given.
pub proof fn catalog_stays(before: State, closed: State, later: State, user: User, id: Str) {
  spec round = later.latest_round()

  require is_later(before, closed, later, round)

  claim if catalog.list(user, later) returns listings {
    listings.any(it => it.id == id) == (offered_project(before, round, id) is not none)
  }
}

// A project's own screen calls it withdrawn just when those who missed it are told that it was.
pub proof fn listing_stays(
  before: State,
  closed: State,
  later: State,
  round: Int,
  user: User,
  id: Text,
) {
  require is_later(before, closed, later, round)
  claim if catalog.one(user, later, id) returns listing {
    listing.round != round
      or listing.is_on_offer == (offered_project(before, round, id) is not none)
  }
}

// A closed round's applicants are those who had listed a project that the matching was given.
pub proof fn applicants_stay(
  before: State,
  closed: State,
  later: State,
  round: Int,
  student: Str,
  supervisor: Str,
  id: Str,
) {
  require is_later(before, closed, later, round), later.rounds.row(round)?.stage == :locked
  require identical(later.choices.row((round, student)), before.choices.row((round, student)))

  // A place that they've been given since is in this round or a later one.
  require match before.placements.row(student) {
    some(place) => later.placements.row(student) == place
    none => (later.placements.row(student)?.round else round) >= round
  }

  claim has_applied(later, round, student, supervisor, id)
    == (needs_place(before, round, student)
      and offered_project(before, round, id)?.supervisor == supervisor
      and saved_list(before.choices, (round, student)).has(id))
}

// Whoever was in a round is shown their result, whichever side they take part on by now.
pub proof fn result_stays(before: State, closed: State, later: State, round: Int, user: User) {
  require is_later(before, closed, later, round), later.rounds.row(round)?.closed_at is not none
  require identical(later.outcomes.row((round, user.id)), closed.outcomes.row((round, user.id)))
  require later.participants.has(user.id)

  spec place = later.placements.row(user.id)
  claim if home.overview(user, later, round) returns shown {
    if needs_place(before, round, user.id) {
      shown?.standing is some(:student_result(found))
        and found.place?.id == if place?.round == round { place?.project_id } else { none }
    } else if before.participants.row(user.id)?.side == :supervisor {
      shown?.standing is some(:supervisor_result(_))
    }
  }
}
