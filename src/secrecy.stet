// Proves that nobody's list shows in what anyone else is sent, not even through a count, an order
// or a refusal, apart from a locked round's applicants. Each proof makes a call in two worlds,
// which differ in other people's private rows, and compares the replies. Nothing calls this code,
// and `stet prove` proves it.
import calls { Edit, Seen }
import time
import server/backend { Now, Staff, Tx, User }
import ../share/ordering { Change }
import ./account
import ./applicants { on_offer_from }
import ./applications { applicant_count, applicants_of, as_applicant, has_applied }
import ./catalog
import ./choices
import ./fair_closing { is_closed_fairly, needs_place, saved_misses }
import ./home
import ./notes
import ./owing { is_named, named_ids }
import ./people
import ./private_lists { saved_list }
import ./profiles { Profile }
import ./progress
import ./projects
import ./promises { nobody_is_forgotten, nobody_is_misled, plain_reason }
import ./rankings
import ./reminders
import ./report
import ./roles { Role }
import ./rounds
import ./state { Advert, InRound, Lists, Load, NoteText, Schedule, Side, State, UserName }

spec fn differ_only_in_private_rows(db: State, other: State) -> Bool {
  identical(other, State {
    ..db,
    choices: other.choices,
    rankings: other.rankings,
    outcomes: other.outcomes,
  })
}

// The two worlds differ only in private rows, and in none that are this person's own.
spec fn are_alike_to(user_id: Str, db: State, other: State) -> Bool {
  differ_only_in_private_rows(db, other) and every key: InRound {
    if key.1 == user_id {
      identical(db.choices.row(key), other.choices.row(key))
        and identical(db.rankings.row(key), other.rankings.row(key))
        and identical(db.outcomes.row(key), other.outcomes.row(key))
    }
  }
}

// The same students have applied to each of this person's projects. That's so of any two worlds
// unless the person is a supervisor in a locked round.
spec fn have_same_applicants(user_id: Str, db: State, other: State) -> Bool {
  opaque

  every round: Int {
    every student: Text {
      every id: Text {
        has_applied(db, round, student, user_id, id)
          == has_applied(other, round, student, user_id, id)
      }
    }
  }
}

// In a round that isn't locked, every count is 0.
spec fn have_same_counts(db: State, other: State) -> Bool {
  every round: Int {
    every id: Text {
      applicant_count(db, round, id) == applicant_count(other, round, id)
    }
  }
}

type Reply<T, E> = sent(T) | refused(E)

fn reply<T, E>(call: fn() -> T fails E) -> Reply<T, E> {
  :sent(call() catch refusal { return :refused(refusal) })
}

// ## Queries

// Every query that takes a User and shows no applicants, with its arguments. Add a case for each
// new one.
pub type Query =
  | me
  | catalog
  | listing(id: Text)
  | own_choices
  | own_note(project_id: Text)
  | own_profile
  | own_projects
  | own_project(id: Text)

pub fn queries_hide_lists(db: State, other: State, user: User, query: Query) -> ProofOnly<Bool>
    fails nothing {
  claim result

  same = match query {
    :me => agree(db, other, it => account.me(user, it))
    :catalog => agree(db, other, it => catalog.list(user, it))
    :listing(id) => agree(db, other, it => catalog.one(user, it, id))
    :own_choices => agree(db, other, it => choices.mine(user, it))
    :own_note(id) => agree(db, other, it => notes.mine(user, it, id))
    :own_profile => agree(db, other, it => profiles.mine(user, it))
    :own_projects => agree(db, other, it => projects.mine(user, it))
    :own_project(id) => agree(db, other, it => projects.one(user, it, id))
  }

  proof_only(if are_alike_to(user.id, db, other) { same })
}

// These may also show the caller's own applicants.
pub type ApplicantQuery = own_ranking | overview(round: Int?)

pub fn applicant_queries_hide_lists(
  db: State,
  other: State,
  user: User,
  query: ApplicantQuery,
) -> ProofOnly<Bool> fails nothing {
  claim result

  spec are_alike = are_alike_to(user.id, db, other) and have_same_applicants(user.id, db, other)
  prove every round: Int {
    if are_alike {
      identical(applicants_of(db, round, user.id), applicants_of(other, round, user.id))
    }
  } by {
    same_applicants_look_alike(db, other, round, user.id)
  }

  same = match query {
    :own_ranking => agree(db, other, it => rankings.mine(user, it))
    :overview(round) => agree(db, other, it => home.overview(user, it, round))
  }

  proof_only(if are_alike { same })
}

proof fn same_applicants_look_alike(db: State, other: State, round: Int, supervisor: Str) {
  require differ_only_in_private_rows(db, other), have_same_applicants(supervisor, db, other)
  claim identical(applicants_of(db, round, supervisor), applicants_of(other, round, supervisor))

  (offered, students) = (on_offer_from(db, round, supervisor), db.students_in(round))
  prove every id in students {
    identical(
      as_applicant(db, round, id, supervisor, offered),
      as_applicant(other, round, id, supervisor, offered),
    )
  } by {
    filter_same(
      offered,
      it => has_applied(db, round, id, supervisor, it.id),
      it => has_applied(other, round, id, supervisor, it.id),
    )
  }

  map_same(
    students,
    id => as_applicant(db, round, id, supervisor, offered),
    id => as_applicant(other, round, id, supervisor, offered),
  )
}

pub type StaffQuery = progress | report(round: Int) | all_rounds

// A coordinator may see who has a list, how many applicants each supervisor has, and who was in a
// closed round.
pub fn staff_queries_hide_lists(
  db: State,
  other: State,
  staff: Staff,
  query: StaffQuery,
) -> ProofOnly<Bool> fails nothing {
  claim result

  same = match query {
    :progress => agree(db, other, it => progress.latest(staff, it))
    :report(round) => agree(db, other, it => report.of_round(staff, it, round))
    :all_rounds => agree(db, other, it => rounds.list(staff, it))
  }

  proof_only(
    if differ_only_in_private_rows(db, other)
        and identical(db.outcomes, other.outcomes)
        and have_same_authors(db.choices, other.choices)
        and have_same_authors(db.rankings, other.rankings)
        and have_same_counts(db, other) {
      same
    }
  )
}

// Nor do reminders show any more, though who is emailed does depend on what's listed.
pub fn reminders_hide_lists(db: State, other: State, staff: Staff, round: Int) -> ProofOnly<Bool>
    fails nothing {
  claim result

  spec are_alike = differ_only_in_private_rows(db, other)
    and have_same_authors(db.choices, other.choices)
    and have_same_authors(db.rankings, other.rankings)
    and have_same_counts(db, other)
  prove if are_alike { identical(named_ids(db, round), named_ids(other, round)) } by {
    if are_alike { same_people_are_named(db, other, round) }
  }

  same = agree(db, other, it => reminders.preview(staff, it, round))
  proof_only(if are_alike { same })
}

proof fn same_people_are_named(db: State, other: State, round: Int) {
  require differ_only_in_private_rows(db, other), have_same_counts(db, other)
  require have_same_authors(db.choices, other.choices),
    have_same_authors(db.rankings, other.rankings)
  claim identical(named_ids(db, round), named_ids(other, round))

  filter_same(db.people_in(round), id => is_named(db, round, id), id => is_named(other, round, id))
}

spec fn have_same_authors(lists: Lists, others: Lists) -> Bool {
  every key: InRound { (lists.row(key) is none) == (others.row(key) is none) }
}

fn agree<T, E>(db: State, other: State, query: fn(State) -> T fails E) -> ProofOnly<Bool> {
  (first, second) = (reply(() => query(db)), reply(() => query(other)))
  proof_only(identical(first, second))
}

// So the order of a list shows in no query, since it makes no difference to who has applied.
pub proof fn applicants_hide_order(db: State, other: State, user_id: Str) {
  require differ_only_in_private_rows(db, other)
  require every key: InRound {
    is_permutation(saved_list(db.choices, key), saved_list(other.choices, key))
  }

  claim have_same_applicants(user_id, db, other) and have_same_counts(db, other)

  prove every id: Text { have_same_applicants(id, db, other) }
}

// Nor does anything about the lists of a round that isn't locked, even if others are.
pub proof fn applicants_need_a_lock(db: State, other: State, user_id: Str) {
  require differ_only_in_private_rows(db, other)
  require every key: InRound {
    if db.rounds.row(key.0)?.stage == :locked {
      identical(db.choices.row(key), other.choices.row(key))
    }
  }

  claim have_same_applicants(user_id, db, other) and have_same_counts(db, other)
}

// And students learn nothing, since only someone who supervises in a round has applicants in it.
pub proof fn only_supervisors_have_applicants(db: State, other: State, user_id: Str) {
  require differ_only_in_private_rows(db, other)
  require every round: Int { db.side_in(round, user_id) != :supervisor }
  claim have_same_applicants(user_id, db, other)
}

// ## Mutations

// Both worlds have their own copy of the transaction.
pub data Worlds { db: State, other: State, tx: Tx }

// Whoever makes a call, it mustn't copy a list to where the onlooker could see it later. The
// replies are compared too, unless the call is about a list that isn't the onlooker's.
fn Worlds.stay_alike<T, E>(
  edit self,
  onlooker_id: Str,
  mutation: fn(edit State, edit Tx) -> T fails E,
  may_differ: Bool = false,
) -> ProofOnly<Bool> {
  spec were_alike = are_alike_to(onlooker_id, @db, @other)
  var other_tx = copy @tx
  first = reply(() => mutation(edit @db, edit @tx))

  // allow(lost-edit): nothing here is saved.
  second = reply(() => mutation(edit @other, edit other_tx))
  proof_only(
    if were_alike {
      are_alike_to(onlooker_id, @db, @other) and (may_differ or identical(first, second))
    }
  )
}

pub fn choosing_hides_lists(
  edit worlds: Worlds,
  onlooker_id: Str,
  user: User,
  round: Int,
  step: Change,
) -> ProofOnly<Bool> fails nothing {
  claim result

  worlds.stay_alike(
    onlooker_id,
    (db, _) => choices.change(user, edit db, round, step),
    may_differ: user.id != onlooker_id,
  )
}

pub fn ranking_hides_lists(
  edit worlds: Worlds,
  onlooker_id: Str,
  user: User,
  round: Int,
  step: Change,
) -> ProofOnly<Bool> fails nothing {
  claim result

  worlds.stay_alike(
    onlooker_id,
    (db, _) => rankings.change(user, edit db, round, step),
    may_differ: user.id != onlooker_id,
  )
}

// Every other mutation that takes a User and the State. Add a case for each new one.
pub type Mutation =
  | rename(Edit<UserName>)
  | send_note(project_id: Text, text: Edit<NoteText>)
  | describe(Edit<Profile>)
  | advertise(round: Int, advert: Advert)
  | reword(id: Text, advert: Edit<Advert>)
  | withdraw(id: Text, is_withdrawn: Bool)
  | set_load(round: Int, load: Edit<Load>)

pub fn mutations_hide_lists(
  edit worlds: Worlds,
  onlooker_id: Str,
  user: User,
  mutation: Mutation,
) -> ProofOnly<Bool> fails nothing {
  claim result

  match mutation {
    :rename(name) => worlds.stay_alike(onlooker_id, (db, _) => account.rename(user, edit db, name))
    :send_note(id, text) =>
      worlds.stay_alike(onlooker_id, (db, _) => notes.change(user, edit db, id, text))
    :describe(profile) =>
      worlds.stay_alike(onlooker_id, (db, _) => profiles.change(user, edit db, profile))
    :advertise(round, advert) => worlds.stay_alike(
      onlooker_id,
      (db, tx) => projects.add(user, edit db, edit tx, round, advert),
    )
    :reword(id, advert) =>
      worlds.stay_alike(onlooker_id, (db, _) => projects.change(user, edit db, id, advert))
    :withdraw(id, is_withdrawn) => worlds.stay_alike(
      onlooker_id,
      (db, _) => projects.set_withdrawn(user, edit db, id, is_withdrawn),
    )
    :set_load(round, load) =>
      worlds.stay_alike(onlooker_id, (db, _) => projects.set_load(user, edit db, round, load))
  }
}

// This leaves out `people.invite`, which reads the mail settings, and closing, which is below.
pub type StaffMutation =
  | open(schedule: Schedule, kind: rounds.Kind?, is_two_stage: Bool)
  | reschedule(round: Int, change: Edit<Schedule>)
  | lock(seen: Seen<rounds.Round>, due: time.Date)
  | set_side(id: Text, side: Side?)
  | set_role(id: Text, role: Role)
  | set_disabled(id: Text, is_disabled: Bool)
  | uninvite(id: Text)

pub fn staff_mutations_hide_lists(
  edit worlds: Worlds,
  onlooker_id: Str,
  staff: Staff,
  now: Now,
  mutation: StaffMutation,
) -> ProofOnly<Bool> fails nothing {
  claim result

  match mutation {
    :open(schedule, kind, is_two_stage) => worlds.stay_alike(
      onlooker_id,
      (db, tx) => rounds.open(
        staff,
        edit db,
        edit tx,
        now,
        schedule,
        kind,
        is_two_stage: is_two_stage,
      ),
    )
    :reschedule(round, change) => worlds.stay_alike(
      onlooker_id,
      (db, _) => rounds.reschedule(staff, edit db, now, round, change),
    )
    :lock(seen, due) => worlds.stay_alike(
      onlooker_id,
      (db, tx) => rounds.lock(staff, edit db, edit tx, now, seen, due),
    )
    :set_side(id, side) =>
      worlds.stay_alike(onlooker_id, (db, tx) => people.set_side(staff, edit db, edit tx, id, side))
    :set_role(id, role) =>
      worlds.stay_alike(onlooker_id, (db, tx) => people.set_role(staff, edit db, edit tx, id, role))
    :set_disabled(id, is_disabled) => worlds.stay_alike(
      onlooker_id,
      (db, tx) => people.set_disabled(staff, edit db, edit tx, id, is_disabled),
    )
    :uninvite(id) =>
      worlds.stay_alike(onlooker_id, (db, tx) => people.withdraw(staff, edit db, edit tx, id))
  }
}

// ## Closing

// Of course the places depend on the lists. But if two worlds end up with the same places, a
// student is told the same about the choices that they missed, whatever anyone else's list was.
pub proof fn reasons_hide_lists(
  db: State,
  closed: State,
  other: State,
  other_closed: State,
  round: Int,
  student: Str,
) {
  require are_alike_to(student, db, other),
    needs_place(db, round, student),
    db.placements.row(student) is none
  require is_closed_fairly(db, closed, round), is_closed_fairly(other, other_closed, round)
  require identical(closed.placements, other_closed.placements)
  claim saved_misses(closed.outcomes, (round, student))
    == saved_misses(other_closed.outcomes, (round, student))

  // They missed the same choices in both worlds, and no reason reads a list.
  nobody_is_forgotten(db, closed, round, student)
  nobody_is_forgotten(other, other_closed, round, student)
  prove every id: Text {
    plain_reason(db, closed, round, id) == plain_reason(other, other_closed, round, id)
  }

  missed = saved_misses(closed.outcomes, (round, student)) else return
  other_missed = saved_misses(other_closed.outcomes, (round, student)) else return
  prove missed.size == other_missed.size
  prove every i in 0..missed.size { missed[i] == other_missed[i] } by {
    nobody_is_misled(db, closed, round, student, i)
    nobody_is_misled(other, other_closed, round, student, i)
  }
}
