// Proves that nobody's list shows in what anyone else is sent, not even through a count, an order
// or a refusal. Each proof makes a call in two worlds, which differ in other people's private rows,
// and compares the replies. Nothing calls this code, and `stet prove` proves it.
import server/backend { Staff, User }
import ./account
import ./catalog
import ./choices
import ./home
import ./notes
import ./profiles
import ./progress
import ./projects
import ./rankings
import ./report
import ./rounds
import ./state { InRound, Lists, State }

spec fn differ_only_in_private_rows(db: State, other: State) -> Bool {
  identical(other, State {
    ..db,
    choices: other.choices,
    rankings: other.rankings,
    outcomes: other.outcomes,
  })
}

// The two worlds differ only in private rows, and in none that are this person's own.
spec fn are_alike_to(user_id: Str, db: State, other: State) -> Bool {
  differ_only_in_private_rows(db, other) and every key: InRound {
    if key.1 == user_id {
      identical(db.choices.row(key), other.choices.row(key))
        and identical(db.rankings.row(key), other.rankings.row(key))
        and identical(db.outcomes.row(key), other.outcomes.row(key))
    }
  }
}

type Reply<T, E> = sent(T) | refused(E)

fn reply<T, E>(call: fn() -> T fails E) -> Reply<T, E> {
  :sent(call() catch refusal { return :refused(refusal) })
}

// ## Queries

// Every query that takes a User, with its arguments. Add a case for each new one.
pub type Query =
  | me
  | catalog
  | listing(id: Text)
  | own_choices
  | overview(round: Int?)
  | own_note(project_id: Text)
  | own_profile
  | own_projects
  | own_project(id: Text)
  | own_ranking

pub fn queries_hide_lists(db: State, other: State, user: User, query: Query) -> ProofOnly<Bool>
    fails nothing {
  claim result

  same = match query {
    :me => agree(db, other, it => account.me(user, it))
    :catalog => agree(db, other, it => catalog.list(user, it))
    :listing(id) => agree(db, other, it => catalog.one(user, it, id))
    :own_choices => agree(db, other, it => choices.mine(user, it))
    :overview(round) => agree(db, other, it => home.overview(user, it, round))
    :own_note(id) => agree(db, other, it => notes.mine(user, it, id))
    :own_profile => agree(db, other, it => profiles.mine(user, it))
    :own_projects => agree(db, other, it => projects.mine(user, it))
    :own_project(id) => agree(db, other, it => projects.one(user, it, id))
    :own_ranking => agree(db, other, it => rankings.mine(user, it))
  }

  proof_only(if are_alike_to(user.id, db, other) { same })
}

pub type StaffQuery = progress | report(round: Int) | all_rounds

// A coordinator may see who has a list, and who was in a closed round.
pub fn staff_queries_hide_lists(
  db: State,
  other: State,
  staff: Staff,
  query: StaffQuery,
) -> ProofOnly<Bool> fails nothing {
  claim result

  same = match query {
    :progress => agree(db, other, it => progress.latest(staff, it))
    :report(round) => agree(db, other, it => report.of_round(staff, it, round))
    :all_rounds => agree(db, other, it => rounds.list(staff, it))
  }

  proof_only(
    if differ_only_in_private_rows(db, other)
        and identical(db.outcomes, other.outcomes)
        and have_same_authors(db.choices, other.choices)
        and have_same_authors(db.rankings, other.rankings) {
      same
    }
  )
}

spec fn have_same_authors(lists: Lists, others: Lists) -> Bool {
  every key: InRound { (lists.row(key) is none) == (others.row(key) is none) }
}

fn agree<T, E>(db: State, other: State, query: fn(State) -> T fails E) -> ProofOnly<Bool> {
  (first, second) = (reply(() => query(db)), reply(() => query(other)))
  proof_only(identical(first, second))
}
