// The projects as the whole school sees them.
import server/backend { User }
import ./access
import ./account
import ./state { Advert, Project, State }

pub data Listing {
  key id: Text,
  round: Int,
  advert: Advert,
  is_on_offer: Bool,
  supervisor: Text,
  supervisor_email: Text?,
  load: Int,

  // These are none unless its round is an open follow-up.
  places_left: Int?,
  load_left: Int?,
}

fn Listing.new(db: State, id: Str, project: Project) -> Listing {
  Listing {
    id,
    round: project.round,
    advert: project.advert,
    is_on_offer: db.is_on_offer(project),
    supervisor: account.name_of(db, project.supervisor_id),
    supervisor_email: db.email_in(project.round, project.supervisor_id),
    load: db.load_of(project.round, project.supervisor_id),
    places_left: db.shown_places_left(project),
    load_left: db.shown_load_left(project.round, project.supervisor_id),
  }
}

pub fn listing(db: State, id: Str) -> Listing { Listing(db, id, access.project(db, id)) }

// The projects that are on offer in the latest round.
export query list(user: User, db: State) -> List<Listing> {
  access.check_in_school(db, user)
  db.projects_on_offer(db.latest_round()).map(((id, project)) => Listing(db, id, project))
}

export query one(user: User, db: State, id: Text) -> Listing {
  access.check_in_school(db, user)
  listing(db, id)
}
