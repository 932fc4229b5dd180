import server/access_test { Customer }
import server/scenarios { TestClient, anonymous }
import server/two_worlds
import ../share/units { Name }
import ./account { joined, signed_in }
import ./corrections { correct, set_struck }
import ./logging
import ./main { play }
import ./people { invited }
import ./sample
import ./town { fill }
import ./trucks { TruckDetails }

const for_everyone = """
  /_calls/advice/* /_calls/log/* /_calls/logging/add /_calls/parks/list /_calls/plantings/list
  /_calls/rule/current /_calls/summary/* /_calls/trees/story /_calls/trees/written_off
  /_calls/trucks/list
  """

// This fails if a crew can use what's only for supervisors, or if someone who has left can still
// use anything. It finds each export by itself. What everyone is meant to see is listed as shared.
test "each route keeps users apart" with scenarios {
  set_time_limit(5m)
  access_test.run(play, set_up_users, [
    :shared("/_calls/account/join"),
    :shared("/_calls/reset/*"),
    :shared(for_everyone),
    :shared_input("POST /_calls/logging/correct", "truck_id"),  // Any crew may drive any truck.
  ])
}

// The test above lets a `:shared` route send anything. This one plays a scene twice, changing only
// a secret, and fails if any route then sends an outsider something different.
test "only a supervisor can tell what someone's email address is" with scenarios {
  set_time_limit(5m)
  two_worlds.run(play, worlds => {
    (admin, (bo, _)) = (signed_in("admin"), invited("bo"))
    _ = worlds.secretly_either(
      owner: admin,
      outsiders: [bo, anonymous()],
      () => admin.post_call(Server.people.invite("Ann", "ann@example.com", :crew)),
      () => admin.post_call(Server.people.invite("Ann", "amy@example.com", :crew)),
    )

    expect bo.send(Server.sample.load("UTC")) fails e and e.kind is :forbidden
    expect anonymous().send(Server.sample.load("UTC")) fails e and e.kind is :signed_out
    log_and_correct(admin, bo, "Vole")
  })
}

// This is called for each of two users, on one server. If the test can't make an export work, it
// prints a line to add here, and a release waits for that.
fn set_up_users(name: Str) -> Customer {
  (user, signed_out, admin) = (joined(name), joined("old-{name}"), signed_in("admin"))
  expect signed_out.post("/_calls/sign_out", "").status() == 204
  (leaver, leaver_id) = invited("left-{name}", :supervisor)
  log_and_correct(admin, user, name)
  Customer {
    people: [user],
    staff: [copy admin],  // They may see every user's data.
    staff_only: [
      "/_calls/people/*",
      "/_calls/sample/*",
      "/_calls/trees/* except /_calls/trees/story /_calls/trees/written_off",
      "/_calls/plantings/* except /_calls/plantings/list",
      "/_calls/rule/* except /_calls/rule/current",
      "/_calls/trucks/* except /_calls/trucks/list",
      "/_calls/parks/* except /_calls/parks/list",
    ],
    refused: [(signed_out, "/_calls/account/my_name")],
    leavers: [(leaver, admin.new_call(Server.people.set_disabled(leaver_id, true)))],
  }
}

// The tests can't make up a correction that works, so this shows them one.
fn log_and_correct(admin: TestClient, user: TestClient, truck_name: Str) {
  name = Name.of(truck_name) else panic("that's short enough")
  truck_id = admin.send(Server.trucks.add(TruckDetails { name, capacity: 2_000 }))
  correct(user, user.send(Server.logging.add(fill(truck_id, 100))), fill(truck_id, 200))
  set_struck(user, user.send(Server.logging.add(fill(truck_id, 300))), true)
}
