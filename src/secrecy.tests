// Each test plays a scene twice, changing only a secret. The outsiders then call every query and
// mutation, and the test fails if they're sent anything different.
import server/scenarios { Reply, TestClient, anonymous }
import server/two_worlds
import ./account { signed_in }
import ./closing { close_round }
import ./main { play }
import ./people { invited, Invitee }
import ./school { advertised_school, ranked_school, School }
import ./rankings
import ./choices

with scenarios

fn clients(school: School, names: [Str]) -> List<TestClient> {
  names.map(name => school.people[name])
}

// Closing is left out, since whether ann is then placed does depend on the ranking.
test "nobody else can tell whom a supervisor has ranked" {
  set_time_limit(5m)
  two_worlds.run(
    play,
    worlds => {
      school = advertised_school()
      curie = school.people["curie"]
      school.hand_in("ann", ["Radium"])
      _ = worlds.secretly_either(
        owner: curie,
        outsiders: clients(school, ["ann", "bohr"]) + [school.coordinator],
        () => curie.post_call(Server.rankings.change(:add(school.ids["ann"]))),
        () => curie.post_call(Server.rankings.change(:add(school.ids["bo"]))),
      )
    },
    except: ["POST /_calls/closing/close"],
  )
}

// Curie gets ann and bo either way, since cy and di are below both.
test "a result says no more about a ranking than the placements do" {
  set_time_limit(5m)
  two_worlds.run(play, worlds => {
    school = ranked_school()
    curie = school.people["curie"]
    _ = worlds.secretly_either(
      owner: curie,
      outsiders: clients(school, ["cy", "di"]),
      () => curie.post_call(Server.rankings.change(:move(school.ids["di"], school.ids["cy"]))),
      () => curie.post_call(Server.rankings.change(:remove(school.ids["di"]))),
    )

    close_round(school.coordinator)
  })
}

test "nobody else can tell what's on a student's list" {
  set_time_limit(5m)
  two_worlds.run(play, worlds => {
    school = advertised_school()
    ann = school.people["ann"]
    _ = worlds.secretly_either(
      owner: ann,
      outsiders: clients(school, ["bo", "curie"]) + [school.coordinator],
      () => ann.post_call(Server.choices.change(:add(school.ids["Radium"]))),
      () => ann.post_call(Server.choices.change(:add(school.ids["Atoms"]))),
    )
  })
}

test "a student can't tell what another's email address is" {
  set_time_limit(5m)
  two_worlds.run(play, worlds => {
    (admin, (bo, _)) = (signed_in("admin"), invited("bo", :student))
    _ = worlds.secretly_either(
      owner: admin,
      outsiders: [bo, anonymous()],
      () => invite_ann("ann@example.com", admin),
      () => invite_ann("amy@example.com", admin),
    )
  })
}

fn invite_ann(email: Str, coordinator: TestClient) -> Reply {
  coordinator.post_call(Server.people.invite([Invitee { name: "Ann", email }], :student))
}
