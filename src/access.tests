import server/access_test { Customer }
import server/scenarios { Reply, TestClient, anonymous }
import server/two_worlds
import ./account { joined, signed_in }
import ./choices { choose }
import ./main { play }
import ./projects { advertise }
import ./rankings { rank }
import ./rounds { opened }
import ./people { invited, Invitee }

// This fails if a user can see or change what's another's, or use what's only for coordinators. It
// finds each export by itself. What the app is meant to share is listed here.
test "each route keeps users apart" with scenarios {
  set_time_limit(5m)
  access_test.run(play_in_open_round, set_up_users, [
    :shared("/_calls/account/join"),
    :shared("/_calls/reset/*"),
    :shared("/_calls/catalog/*"),
    :shared_input("POST /_calls/choices/change", "add"),
    :shared_input("POST /_calls/notes/*", "project_id"),
    :shared_input("POST /_calls/rankings/change", "add"),
    :shared_reply("POST /_calls/rankings/mine"),  // Supervisors see every student.
    :shared_reply("POST /_calls/home/overview"),  // It counts the students and the projects.
  ])
}

// The test above lets a `:shared` route send anything. This one plays a scene twice, changing only
// a secret, and fails if any route then sends an outsider something different.
test "a student can't tell what another's email address is" with scenarios {
  set_time_limit(5m)
  two_worlds.run(play, worlds => {
    (admin, (bo, _)) = (signed_in("admin"), invited("bo", :student))
    _ = worlds.secretly_either(
      owner: admin,
      outsiders: [bo, anonymous()],
      () => invite_ann("ann@example.com", admin),
      () => invite_ann("amy@example.com", admin),
    )
  })
}

fn invite_ann(email: Str, coordinator: TestClient) -> Reply {
  coordinator.post_call(Server.people.invite([Invitee { name: "Ann", email }], :student))
}

fn play_in_open_round(scene: fn()) {
  play(() => {
    _ = opened()
    scene()
  })
}

// This is called for each of two users, on one server. If the test can't make an export work, it
// prints a line to add here, and a release waits for that.
fn set_up_users(name: Str) -> Customer {
  (signed_out, admin) = (joined("old-{name}"), signed_in("admin"))
  (supervisor, _) = invited(name, :supervisor)
  expect signed_out.post("/_calls/sign_out", "").status() == 204
  (leaver, leaver_id) = invited("left-{name}", :supervisor)
  (student, student_id) = invited("student-{name}", :student)
  rank(supervisor, [student_id])
  choose(student, [advertise(supervisor, "Project of {name}")])
  _ = advertise(leaver, "Project of left-{name}")
  Customer {
    people: [supervisor, student],
    staff: [copy admin],  // They may see every user's data.
    staff_only: [
      "/_calls/people/*", "/_calls/closing/*", "/_calls/progress/*", "/_calls/rounds/*",
      "/_calls/report/*", "/rounds/*",
    ],
    refused: [(signed_out, "/_calls/account/me")],
    leavers: [(leaver, admin.new_call(Server.people.set_disabled(leaver_id, true)))],
  }
}
