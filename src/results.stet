// What a student and a supervisor are shown of a closed round.
import extra/text_order
import ./access { Student, Supervisor }
import ./account
import ./catalog { Listing }
import ./fair_closing { saved_misses }
import ./matching/obstacles { Obstacle }
import ./state { State }

pub data MissedChoice { listing: Listing, obstacle: Obstacle }

// `missed` is the top of the student's list, down to their place.
pub data StudentResult { place: Listing?, missed: List<MissedChoice> }

// Returns none if they weren't in that round, or it hasn't closed.
pub fn for_student(db: State, me: Student, round: Int) -> StudentResult? {
  spec saved = saved_misses(db.outcomes, (round, me.id))
  claim if succeeds { (result is none) == (saved is none) }
  claim if succeeds and result is some(shown) and saved is some(missed) {
    shown.missed.size == missed.size and every i, miss in missed {
      (shown.missed[i].listing.id, shown.missed[i].obstacle) == (miss.project_id, miss.obstacle)
    }
  }

  claim if succeeds and result is some(shown) {
    shown.place?.id
      == if db.placements.row(me.id)?.round == round {
        db.placements.row(me.id)?.project_id
      } else {
        none
      }
  }

  outcome = try access.own_outcome(db, me, round)
  StudentResult {
    place: if access.own_placement(db, me) is some(placement) and placement.round == round {
      catalog.listing(db, placement.project_id)
    } else {
      none
    },
    missed: outcome.missed.map(miss => MissedChoice {
      listing: catalog.listing(db, miss.project_id),
      obstacle: miss.obstacle,
    }),
  }
}

pub data Supervisee { key id: Text, name: Text, email: Text? }

// `students` are the round's own, and each `taken` also counts the earlier rounds of its intake.
pub data FilledProject {
  key id: Text,
  title: Text,
  size: Int,
  taken: Int,
  students: List<Supervisee>,
}

pub data SupervisorResult { load: Int, taken: Int, projects: List<FilledProject> }

pub fn for_supervisor(db: State, me: Supervisor, round: Int) -> SupervisorResult {
  SupervisorResult {
    load: db.load_of(round, me.id),
    taken: db.placed_with(db.intake_through(round), me.id),
    projects: db.offered_by(round, me.id).map(((id, project)) => FilledProject {
      id,
      title: project.advert.title,
      size: project.advert.size,
      taken: db.placed_on(project.earlier_ids + [id]),
      students: supervisees(db, round, access.students_on_own_project(db, me, id)),
    }),
  }
}

fn supervisees(db: State, round: Int, ids: [Text]) -> List<Supervisee> {
  var students =
    ids.map(id => Supervisee { id, name: account.name_of(db, id), email: db.email_in(round, id) })
  text_order.sort_by(edit students, student => student.name)
  students
}
