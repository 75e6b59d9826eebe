import calls { Edit }
import server/access_test { Customer }
import server/scenarios
import ./account { joined, signed_in }
import ./choices { choose }
import ./main { play }
import ./people { invited }
import ./projects { advertise, choose_load }
import ./rankings { rank }
import ./rounds { opened }
import ./notes

// This fails if a user can see or change what's another's, or use what's only for coordinators. It
// finds each export by itself. What the app is meant to share is listed here, and secrecy.tests
// checks that those routes keep the lists private.
test "each route keeps users apart" with scenarios {
  set_time_limit(5m)
  access_test.run(play_in_open_round, set_up_users, [
    :shared("/_calls/account/join"),
    :shared("/_calls/reset/*"),
    :shared("/_calls/catalog/*"),
    :shared_input("POST /_calls/choices/change", "add"),
    :shared_input("POST /_calls/notes/*", "project_id"),
    :shared_input("POST /_calls/rankings/change", "add"),
    :shared_reply("POST /_calls/rankings/mine"),  // Supervisors see every student.
    :shared_reply("POST /_calls/home/overview"),  // It counts the students and the projects.
  ])
}

fn play_in_open_round(scene: fn()) {
  play(() => {
    _ = opened()
    scene()
  })
}

// This is called for each of two users, on one server. If the test can't make an export work, it
// prints a line to add here, and a release waits for that.
fn set_up_users(name: Str) -> Customer {
  (signed_out, admin) = (joined("old-{name}"), signed_in("admin"))
  (supervisor, _) = invited(name, :supervisor)
  expect signed_out.post("/_calls/sign_out", "").status() == 204
  (leaver, leaver_id) = invited("left-{name}", :supervisor)
  (student, student_id) = invited("student-{name}", :student)
  project_id = advertise(supervisor, "Project of {name}")
  choose_load(supervisor, 2)
  rank(supervisor, [student_id])
  supervisor.send(Server.rankings.change(1, :move(student_id, none)))
  choose(student, [project_id])
  student.send(Server.choices.change(1, :move(project_id, none)))
  _ = student.send(Server.notes.change(project_id, Edit.of("", "Note of {name}")))
  _ = advertise(leaver, "Project of left-{name}")
  Customer {
    people: [student, supervisor],  // In the other order, it finds nothing of a student's to read.
    staff: [copy admin],            // They may see every user's data.
    staff_only: [
      "/_calls/people/*", "/_calls/closing/*", "/_calls/progress/*", "/_calls/rounds/*",
      "/_calls/reminders/*", "/_calls/report/*", "/rounds/*",
    ],
    refused: [(signed_out, "/_calls/account/me")],
    leavers: [(leaver, admin.new_call(Server.people.set_disabled(leaver_id, true)))],
  }
}
