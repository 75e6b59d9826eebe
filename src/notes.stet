// A note that a student sends to a project's supervisor. Even while lists are private, it lets
// a supervisor hear that someone is interested. It has no effect on the matching.
import calls { Edit }
import server/backend { User }
import ./access
import ./state { State }

pub type NoteText = state.NoteText

// This is blank if they haven't written one, and none for someone who isn't a student.
export query mine(user: User, db: State, project_id: Text) -> NoteText? {
  access.own_note(db, try access.as_student(db, user), project_id)
}

// Saving a blank note takes it back.
export mutation change(
  user: User,
  edit db: State,
  project_id: Text,
  text: Edit<NoteText>,
) -> NoteText {
  me = access.student(db, user)
  round = access.project(db, project_id).round
  access.check_open_to(db, me, round)
  _ = access.project_on_offer(db, round, project_id)
  new_text = text.over(access.own_note(db, me, project_id))
  if new_text.is_blank() {
    db.notes.remove((project_id, me.id))
    return ""
  }

  db.notes.put((project_id, me.id), new_text)
  new_text
}
