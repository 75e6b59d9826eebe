// What a student tells supervisors about themselves.
import calls { Edit }
import server/backend { User }
import ../share/physics { Area }
import ./access
import ./state { Prose, State }

pub data Profile { area: Area? = none, about: Prose = "" }

pub fn profile_of(db: State, student_id: Str) -> Profile {
  state.Profile { area, about } = db.profiles.get(student_id) else return Profile {}
  Profile { area, about }
}

export query mine(user: User, db: State) -> Profile { profile_of(db, access.student(db, user).id) }

export mutation change(user: User, edit db: State, profile: Edit<Profile>) -> Profile {
  me = access.student(db, user)
  Profile { area, about } = profile.over(profile_of(db, me.id))
  db.profiles.put(me.id, state.Profile { area, about })
  Profile { area, about }
}
