// What the server saves. Rows are held in memory, and each change is synced to a log on disk before
// the reply is sent. rules.stet has the rules that every change has to follow.
part rules

import time
import server/members
import server/private_rows { Private }
import server/saved_state { Tx }
import server/store
import ../share/physics { Area, Method }
import ./fair_closing { is_closed_fairly }
import ./matching/obstacles { Obstacle }
import ./roles { Role }

// A form shows the message that follows each `where`.
pub type UserName = Text
  where not it.is_blank() and it.char_count() <= 100, "Enter a name of up to 100 characters."

pub type Title = Text
  where not it.is_blank() and it.char_count() <= 120, "Enter a title of up to 120 characters."

pub type Prose = Text where it.char_count() <= 4_000, "Keep this to 4,000 characters."
pub type NoteText = Text where it.char_count() <= 600, "Keep your note to 600 characters."
pub type ProjectSize = Int where 1 <= it <= 10, "Choose from 1 to 10 places."
pub type Load = Int where 0 <= it <= 30, "Choose from 0 to 30 students."

pub type Side = student | supervisor

// Someone whom a coordinator has let take part. Their address tells apart two who share a name.
pub data Participant { side: Side, email: Text }

// Those who were taking part when a round closed, by user id.
pub data Roster { people: Map<Text, Participant> }

pub data Profile { area: Area? = none, about: Prose = "" }

pub data Schedule { title: Title, due: time.Date }

// A two-stage round goes from `listing` to `locked`, when supervisors are shown their applicants.
// Any other round is `single` throughout.
pub type Stage = single | listing | locked

// An intake is a round together with the follow-ups that come straight after it.
pub data Round {
  schedule: Schedule,
  closed_at: Moment? = none,
  placed_by_choice: List<Int> = [],  // how many got their first choice, their second and so on
  earlier_rounds: List<Int> = [],    // those of its own intake, so only a follow-up has any
  stage: Stage = :single,
}

pub fn Round.is_follow_up(self) -> Bool { not @earlier_rounds.is_empty() }

pub data Advert {
  title: Title,
  area: Area,
  method: Method,
  description: Prose,
  size: ProjectSize = 1,
}

// A follow-up has its own copy of each project, so that editing one changes no closed round.
pub data Project {
  round: Int,
  supervisor_id: Text,
  advert: Advert,
  is_withdrawn: Bool = false,
  earlier_ids: List<Text> = [],  // its ids in the earlier rounds of its intake, oldest first
}

pub data ProjectIndexes { round: store.Index<Int> }

pub ProjectIndexes is store.Indexes<Text, Project> {
  fn add_keys(edit self, _id: Text, project: Project) { @round.add(project.round) }
}

pub type Projects = store.Table<Text, Project, store.InMemory, ProjectIndexes>

// The key of a row that one person has in one round, which is the round's number and their id.
pub type InRound = (Int, Text)

pub type Loads = store.Table<InRound, Load>

// The ids on someone's list, with the best first. A student ranks projects, and a supervisor ranks
// students.
pub data Preferences { ids: List<Text> }

pub type Lists = store.Table<InRound, Private<Preferences>>

pub data Placement { round: Int, project_id: Text, supervisor_id: Text }
pub data PlacementIndexes { project: store.Index<Text>, supervisor: store.Index<InRound> }

pub PlacementIndexes is store.Indexes<Text, Placement> {
  fn add_keys(edit self, _student_id: Text, placement: Placement) {
    @project.add(placement.project_id)
    @supervisor.add((placement.round, placement.supervisor_id))
  }
}

pub type Placements = store.Table<Text, Placement, store.InMemory, PlacementIndexes>

pub data Miss { project_id: Text, obstacle: Obstacle }

// Each student in a closed round has one. It's private, since it repeats the top of their list.
pub data Outcome { missed: List<Miss> }

pub type Outcomes = store.Table<InRound, Private<Outcome>>

pub type State {
  pub names: store.Table<Text, UserName> = store.Table(),            // by user id
  pub participants: store.Table<Text, Participant> = store.Table(),  // by user id
  pub profiles: store.Table<Text, Profile> = store.Table(),          // by student id
  pub rounds: store.Table<Int, Round> = store.Table(),               // by number, from 1
  pub rosters: store.Table<Int, Roster> = store.Table(),             // by round
  pub projects: Projects = store.Table(),                            // by id
  pub notes: store.Table<(Text, Text), NoteText> = store.Table(),    // by project id and student id
  pub loads: Loads = store.Table(),
  pub choices: Lists = store.Table(),   // students' lists
  pub rankings: Lists = store.Table(),  // supervisors' lists
  pub outcomes: Outcomes = store.Table(),

  // The key is the student's id, so nobody can have two places.
  pub placements: Placements = store.Table(),

  // When each reminder that's still queued was handed to the relay, by its job's key. How many
  // there are depends on people's lists, so only reminder_mail.stet should read this.
  pub handed_over: store.Table<Text, Moment> = store.Table(),
}

pub State is store.Tables

pub fn State.side_of(self, user_id: Str) -> Side? {
  claim result == @participants.row(user_id)?.side

  @participants.get(user_id)?.side
}

// Whatever shows a round asks this who is in it. A closed round goes by its roster, so that it
// looks the same whoever joins or leaves later. One that has no roster goes by who takes part now.
pub fn State.participant_in(self, round: Int, user_id: Str) -> Participant? {
  @rosters.read(round, roster => copy roster.people.get(user_id)) else @participants.get(user_id)
}

pub fn State.side_in(self, round: Int, user_id: Str) -> Side? {
  @participant_in(round, user_id)?.side
}

pub fn State.email_in(self, round: Int, user_id: Str) -> Text? {
  @participant_in(round, user_id)?.email
}

pub fn State.people_in(self, round: Int) -> List<Text> {
  @rosters.read(round, roster => roster.people.keys()) else @participants.all().keys()
}

pub fn State.was_in_closed_round(self, user_id: Str) -> Bool {
  // The rules and the code both call this, so only this claim would notice a mistake in it.
  claim result == any round: Int {
    @rosters.row(round) is some(roster) and roster.people.has(user_id)
  }

  @rosters.all().values().any(roster => roster.people.has(user_id))
}

// A student who was placed in an earlier round sits out the later ones.
pub fn State.is_student_in(self, round: Int, user_id: Str) -> Bool {
  @side_in(round, user_id) == :student and (@placements.get(user_id)?.round else round) >= round
}

pub fn State.students_in(self, round: Int) -> List<Text> {
  @people_in(round).filter(id => @is_student_in(round, id))
}

// This is 0 until the first round has been opened.
pub fn State.latest_round(self) -> Int { @rounds.size() }

pub fn State.is_open(self, round: Int) -> Bool {
  // The rules and the code both call this, so only this claim would notice a mistake in it.
  claim result == (@rounds.row(round) is some(saved) and saved.closed_at is none)

  @rounds.get(round) is some(saved) and saved.closed_at is none
}

pub fn State.stage_of(self, round: Int) -> Stage {
  // The rules and the code both call this, so only this claim would notice a mistake in it.
  claim result == (@rounds.row(round)?.stage else :single)

  @rounds.get(round)?.stage else :single
}

// The rounds of its intake, up to and including this one.
pub fn State.intake_through(self, round: Int) -> List<Int> { @earlier_rounds(round) + [round] }

pub fn State.earlier_rounds(self, round: Int) -> List<Int> {
  claim result == (@rounds.row(round)?.earlier_rounds else [])

  @rounds.get(round)?.earlier_rounds else []
}

// Each project comes with its id. They're in the order that they were advertised.
pub fn State.projects_in(self, round: Int) -> List<(Text, Project)> {
  @projects.all_with_key(it => it.round, round).to_list()
}

pub fn State.projects_of(self, round: Int, supervisor_id: Str) -> List<(Text, Project)> {
  @projects_in(round).filter(((_, project)) => project.supervisor_id == supervisor_id)
}

pub fn State.offered_by(self, round: Int, supervisor_id: Str) -> List<(Text, Project)> {
  @projects_of(round, supervisor_id).filter(((_, project)) => not project.is_withdrawn)
}

pub fn State.is_on_offer(self, project: Project) -> Bool {
  not project.is_withdrawn and @side_in(project.round, project.supervisor_id) == :supervisor
}

pub fn State.projects_on_offer(self, round: Int) -> List<(Text, Project)> {
  claim every (id, project) in result {
    identical(@projects.row(id), some(project)) and project.round == round and @is_on_offer(project)
  }

  claim every id: Text {
    if @projects.row(id) is some(project) and project.round == round and @is_on_offer(project) {
      any (other, _) in result { other == id }
    }
  }

  @projects_in(round).filter(((_, project)) => @is_on_offer(project))
}

// Until a supervisor says otherwise, they take one student, which is the least that they can mean
// by advertising a project.
pub fn State.load_of(self, round: Int, supervisor_id: Str) -> Load {
  @loads.get((round, supervisor_id)) else 1
}

pub fn State.placed_on(self, project_ids: [Text]) -> Int {
  project_ids.sum(id => @placements.count_by(it => it.project, id))
}

pub fn State.placed_with(self, rounds: [Int], supervisor_id: Str) -> Int {
  rounds.sum(round => @placements.count_by(it => it.supervisor, (round, supervisor_id)))
}

// Sizes and loads are totals for the intake. These are what its earlier rounds have left of them.
pub fn State.places_left(self, project: Project) -> Int {
  project.advert.size - @placed_on(project.earlier_ids)
}

pub fn State.load_left(self, round: Int, supervisor_id: Str) -> Int {
  @load_of(round, supervisor_id) - @placed_with(@earlier_rounds(round), supervisor_id)
}

// Students and supervisors are only shown what's left while a follow-up is open.
fn State.shows_room_left(self, round: Int) -> Bool {
  @rounds.read(round, saved => saved.is_follow_up() and saved.closed_at is none) == true
}

pub fn State.shown_places_left(self, project: Project) -> Int? {
  if @shows_room_left(project.round) { @places_left(project) } else { none }
}

pub fn State.shown_load_left(self, round: Int, supervisor_id: Str) -> Int? {
  if @shows_room_left(round) { @load_left(round, supervisor_id) } else { none }
}

// The most students that a supervisor can get in a round, given their load and their projects.
pub fn State.room_of(self, round: Int, supervisor_id: Str, offered: [(Text, Project)]) -> Int {
  on_projects = offered.sum(((_, project)) => @places_left(project))
  min(@load_left(round, supervisor_id), on_projects)
}

// Having no project isn't having no room, since they may yet advertise one.
pub fn State.has_room(self, round: Int, supervisor_id: Str, offered: [(Text, Project)]) -> Bool {
  spec could_take_someone = @load_left(round, supervisor_id) > 0
    and (offered.is_empty() or any (_, project) in offered { @places_left(project) > 0 })

  // The screens, the reminders and their proofs all call this, so only these claims would notice a
  // mistake in it. The rules keep a project from being over its size.
  claim if result { could_take_someone }
  claim if could_take_someone and every (_, project) in offered { @places_left(project) >= 0 } {
    result
  }

  if offered.is_empty() { return @load_left(round, supervisor_id) > 0 }
  @room_of(round, supervisor_id, offered) > 0
}

// When a supervisor's ranking is due, or else why none is. It doesn't depend on whom they've
// ranked, so a coordinator may know it.
pub type RankingDue = now | after_lock | no_applicants | no_room

// Only a locked round has a number of `applicants`.
pub fn State.ranking_due(
  self,
  round: Int,
  supervisor_id: Str,
  offered: [(Text, Project)],
  applicants: Int?,
) -> RankingDue {
  claim (result is :now | :after_lock)
    == (applicants != 0 and @has_room(round, supervisor_id, offered))

  if applicants == 0 { return :no_applicants }
  if not @has_room(round, supervisor_id, offered) { return :no_room }
  if @stage_of(round) == :listing { :after_lock } else { :now }
}

pub const database = saved_state.Database<State>.new()

// Users sign in with an email address that they've shown is theirs. Their session is in a cookie.
pub const store_options: saved_state.Options = saved_state.Options {
  members: members.Options {
    token_transport: :cookie,
    names: :confirmed_emails,
    // So that a coordinator who leaves can be removed by another.
    top_role: Role.coordinator.rank(),
  },
}
