// The projects that a supervisor advertises, and their load, which is how many students they can
// take over all of them.
import calls { Edit }
import server/backend { Tx, User }
import ./access
import ./state { Stage, State }

pub type Advert = state.Advert
pub type Load = state.Load

// `places_left` is none unless its round is an open follow-up, and so is an Offer's `load_left`.
pub data OwnProject {
  key id: Text,
  advert: Advert,
  is_withdrawn: Bool,
  stage: Stage = :single,  // its round's
  places_left: Int? = none,
}

fn OwnProject.new(db: State, id: Str, saved: state.Project) -> OwnProject {
  OwnProject {
    id,
    advert: saved.advert,
    is_withdrawn: not db.is_on_offer(saved),
    stage: db.stage_of(saved.round),
    places_left: db.shown_places_left(saved),
  }
}

// What a supervisor offers in the latest round. `earlier` has what they could advertise again.
pub data Offer {
  round: Int,
  stage: Stage,
  is_open: Bool,
  may_advertise: Bool,
  load: Load,
  load_left: Int?,
  projects: List<OwnProject>,
  earlier: List<OwnProject>,
}

export query mine(user: User, db: State) -> Offer {
  (me, round) = (access.supervisor(db, user), db.latest_round())
  (stage, is_open) = (db.stage_of(round), db.is_open(round))
  may_advertise = is_open and stage != :locked
  Offer {
    round,
    stage,
    is_open,
    may_advertise,
    load: db.load_of(round, me.id),
    load_left: db.shown_load_left(round, me.id),
    projects: db.projects_of(round, me.id).map(((id, saved)) => OwnProject(db, id, saved)),
    earlier: if may_advertise { earlier_projects(db, me.id, round) } else { [] },
  }
}

// The last version of each project that they offered before this intake, and don't have in it.
fn earlier_projects(db: State, supervisor_id: Str, round: Int) -> List<OwnProject> {
  intake = db.intake_through(round)
  in_intake = intake.flat_map(number => db.projects_of(number, supervisor_id))
  var titles = Set.of(in_intake.map(((_, saved)) => saved.advert.title))
  var found = List<OwnProject>(), older_versions = Set<Text>()
  for earlier in reverse 1..intake[0] {
    for (id, saved) in db.offered_by(earlier, supervisor_id) {
      if older_versions.has(id) { continue }
      for older in saved.earlier_ids { older_versions.add(older) }
      if titles.add(saved.advert.title) { found.push(OwnProject(db, id, saved)) }
    }
  }

  found
}

export query one(user: User, db: State, id: Text) -> OwnProject {
  OwnProject(db, id, access.own_project(db, access.supervisor(db, user), id))
}

export mutation add(user: User, edit db: State, edit tx: Tx, round: Int, advert: Advert) -> Text {
  me = access.supervisor(db, user)
  access.check_open(db, round)
  access.check_unlocked(db, round, "nobody could list a new project")
  id = tx.new_id()
  db.projects.insert(id, state.Project { round, supervisor_id: me.id, advert })
  id
}

export mutation change(user: User, edit db: State, id: Text, advert: Edit<Advert>) -> Advert {
  var project = access.project_to_change(db, access.supervisor(db, user), id)
  edited = advert.over(project.advert)
  if edited != Advert { ..project.advert, size: edited.size } {
    refused = "a project's title, area, method and description can no longer be changed"
    access.check_unlocked(db, project.round, refused)
  }

  project.advert = edited
  placed = db.placed_on(project.earlier_ids)
  if project.advert.size < placed {
    students = placed.with_noun("student", "students")
    fail calls.invalid("It already has {students}, so it can't have fewer places.", field: "size")
  }

  db.projects.put(id, project)
  project.advert
}

// A project is never deleted, so that students who have listed it can see what became of it.
export mutation set_withdrawn(user: User, edit db: State, id: Text, is_withdrawn: Bool) {
  var project = access.project_to_change(db, access.supervisor(db, user), id)
  project.is_withdrawn = is_withdrawn
  db.projects.put(id, project)
}

export mutation set_load(user: User, edit db: State, round: Int, load: Edit<Load>) -> Load {
  me = access.supervisor(db, user)
  access.check_open(db, round)
  new_load = load.over(db.load_of(round, me.id))
  placed = db.placed_with(db.earlier_rounds(round), me.id)
  if new_load < placed {
    students = placed.with_noun("student", "students")
    fail calls.invalid("You already have {students}, so your load can't be lower than that.")
  }

  db.loads.put((round, me.id), new_load)
  new_load
}
