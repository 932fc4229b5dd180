import calls { Seen }
import server/access_test { Customer }
import server/scenarios { Reply, TestClient, anonymous, checkpoint }
import server/two_worlds
import ../share/tags { Tag }
import ../share/units { Name, yard }
import ./account
import ./advice
import ./log
import ./logging
import ./main { play }
import ./parks { ParkDetails }
import ./people
import ./plan { Quota }
import ./plantings
import ./reset
import ./rounds
import ./sample
import ./stops
import ./testing/accounts { invited, joined, mailed_code, signed_in }
import ./testing/entries { correct, dump, fill, rain, run, set_struck }
import ./testing/town { planting, stop }
import ./trucks { TruckDetails }

const for_everyone = """
  /_calls/advice/* /_calls/log/* /_calls/logging/add /_calls/parks/list /_calls/plantings/list
  /_calls/rule/current /_calls/summary/* /_calls/trees/story /_calls/trees/written_off
  /_calls/trees/write_offs /_calls/trucks/list /_calls/rounds/board /_calls/stops/add
  /_calls/logging/saved_as /_calls/logging/has_my_version /_calls/stops/are_mine
  """

// This is every export but the ways in, so it covers any that's added later.
const needs_an_account = """
  /_calls/* except /_calls/account/join /_calls/account/sign_in /_calls/reset/* /_calls/session
  /_calls/sign_out
  """

// This fails if a crew can use what's only for supervisors, or if a visitor or someone who has left
// can use anything. It finds each export by itself. What everyone is meant to see is listed as
// shared.
//
// It notes that no correction worked for one kind of work. That's rain when a crew sends it, which
// is never allowed. corrections.tests tries each person with each kind.
test "each route keeps users apart" with scenarios {
  set_time_limit(5m)
  access_test.run(play, set_up_users, [
    :shared("/_calls/account/join"),
    :shared("/_calls/reset/*"),
    :shared(for_everyone),
    :shared_input("POST /_calls/logging/correct", "truck_id"),  // Any crew may drive any truck.
    :shared_input("POST /_calls/logging/correct", "first"),     // And it may water any tree.
    :shared_input("POST /_calls/logging/correct", "last"),
  ])
}

// The test above lets a `:shared` route send anything. This one plays a scene twice, changing only
// a secret, and fails if any route then sends an outsider something different.
test "only a supervisor can tell what someone's email address is" with scenarios {
  set_time_limit(5m)
  two_worlds.run(play, worlds => {
    (admin, (bo, _)) = (signed_in("admin"), invited("bo"))
    log_and_correct(admin, bo, "Vole")
    take_and_release(admin, bo)
    _ = worlds.secretly_either(
      owner: admin,
      outsiders: [bo, anonymous()],
      () => add_ann_and_cy(admin, "ann", "cy"),
      () => add_ann_and_cy(admin, "amy", "cj"),
    )

    seen = Seen.of(planting(1, 1, "Oak", :medium, 6))
    for (outsider, status) in [(bo, 403), (anonymous(), 401)] {
      expect outsider.post_call(Server.plantings.remove(seen, seen.value.tags)).status() == status
    }

    for truck in bo.send(Server.trucks.list()) {
      advising = Server.advice.for_truck(truck.id, :last_seen)
      expect bo.post_call(advising).status() == 200
        and anonymous().post_call(advising).status() == 401
      asking = Server.logging.saved_as(fill(truck.id, 5), none, "", 7)
      expect bo.post_call(asking).body == "null" and anonymous().post_call(asking).status() == 401
      taken = Server.stops.are_mine([stop(truck.id, "", 102, 102)])
      expect bo.post_call(taken).status() == 200 and anonymous().post_call(taken).status() == 401
      planning = Server.plan.preview([Quota { truck_id: truck.id, stops: 1 }])
      expect bo.post_call(planning).status() == 403
        and anonymous().post_call(planning).status() == 401
    }

    for mailbox in ["cy", "cj"] {
      inquiry = Server.people.is_my_invitee("Cy", "{mailbox}@example.com", :crew)
      expect bo.post_call(inquiry).status() == 403
        and anonymous().post_call(inquiry).status() == 401
    }

    amended = Server.logging.has_my_version(1, none, false, "")
    expect bo.post_call(amended).body == "true" and anonymous().post_call(amended).status() == 401
    reading = Server.log.page(:everything, 1)
    expect bo.post_call(reading).status() == 200 and anonymous().post_call(reading).status() == 401
    expect bo.send(Server.sample.load("UTC")) fails e and e.kind is :forbidden
    expect anonymous().send(Server.sample.load("UTC")) fails e and e.kind is :signed_out
  })
}

// Ann joins, and puts her name to an entry and a correction. Cy has only been invited.
fn add_ann_and_cy(admin: TestClient, anns_mailbox: Str, cys_mailbox: Str) -> Reply {
  since = checkpoint()
  admin.send(Server.people.invite("Ann", "{anns_mailbox}@example.com", :crew))
  anonymous().send(Server.reset.set_password(mailed_code(anns_mailbox, since), "a-password"))
  (ann, truck_id) = (signed_in(anns_mailbox), copy admin.send(Server.trucks.list())[0].id)
  correct(ann, ann.send(Server.logging.add(fill(truck_id, 5), form_id: 7)), fill(truck_id, 6))

  // Outsiders repeat the scene's calls, and one who had her password could sign in as her.
  ann.send(Server.account.change_password("a-password", "her-own-password"))
  admin.post_call(Server.people.invite("Cy", "{cys_mailbox}@example.com", :crew))
}

// This is called for each of two users, on one server. If the test can't make an export work, it
// prints a line to add here, and a release waits for that.
fn set_up_users(name: Str) -> Customer {
  (user, signed_out, admin) = (joined(name), joined("old-{name}"), signed_in("admin"))
  expect signed_out.post("/_calls/sign_out", "").status() == 204
  (leaver, leaver_id) = invited("left-{name}", :supervisor)
  (disabled, disabled_id) = invited("gone-{name}")
  admin.send(Server.people.set_disabled(disabled_id, true))
  log_and_correct(admin, user, name)
  take_and_release(admin, user)
  Customer {
    people: [user],
    staff: [copy admin],  // They may see every user's data.
    staff_only: [
      "/_calls/people/*",
      "/_calls/plan/*",
      "/_calls/sample/*",
      "/_calls/trees/* except /_calls/trees/story /_calls/trees/written_off /_calls/trees/write_offs",
      "/_calls/plantings/* except /_calls/plantings/list",
      "/_calls/rule/* except /_calls/rule/current",
      "/_calls/trucks/* except /_calls/trucks/list",
      "/_calls/parks/* except /_calls/parks/list",
    ],
    refused: [
      (signed_out, needs_an_account),
      (disabled, needs_an_account),
      (anonymous(), needs_an_account),
    ],
    leavers: [(leaver, admin.new_call(Server.people.set_disabled(leaver_id, true)))],
  }
}

// The tests can't make up a correction that works, so this shows them one for each kind of work.
fn log_and_correct(admin: TestClient, user: TestClient, place: Str) {
  name = Name.of(place) else panic("that's short enough")
  truck_id = admin.send(Server.trucks.add(TruckDetails { name, capacity: 2_000 }))
  park_id = admin.send(Server.parks.add(ParkDetails { name, position: yard }))
  tag = Tag(admin.send(Server.parks.list()).size)
  admin.send(Server.plantings.add(park_id, planting(tag, tag, "Oak", :medium, 6)))
  for (logged, corrected) in [
    (fill(truck_id, 1_000), fill(truck_id, 2_000)),
    (run(truck_id, tag, tag, 10), run(truck_id, tag, tag, 20)),
    (dump(truck_id, 10), dump(truck_id, 20)),
  ] {
    correct(user, user.send(Server.logging.add(logged)), corrected)
  }

  correct(admin, admin.send(Server.logging.add(rain(none, 1.0))), rain(park_id, 2.0))
  set_struck(user, user.send(Server.logging.add(fill(truck_id, 300))), true)
}

// Nor can they make up a stop or a plan. This leaves the user with a stop, and two trees in none.
fn take_and_release(admin: TestClient, user: TestClient) {
  (fleet, all_parks) = (admin.send(Server.trucks.list()), admin.send(Server.parks.list()))
  (truck_id, park_id, tag) = (fleet[fleet.size - 1].id, all_parks[0].id, Tag(100 * all_parks.size))
  admin.send(Server.plantings.add(park_id, planting(tag, tag + 2, "Elm", :medium, 30)))
  id = user.send(Server.stops.add(stop(truck_id, park_id, tag, tag + 1)))
  user.send(Server.stops.release(id))
  admin.send(Server.plan.save([tag, tag + 1].map(it => stop(truck_id, park_id, it, it))))
  for round in admin.send(Server.rounds.board()).rounds {
    if round.truck_id != truck_id { continue }
    for planned in round.stops { admin.send(Server.stops.release(planned.id)) }
  }

  _ = user.send(Server.stops.add(stop(truck_id, park_id, tag + 2, tag + 2)))
}
