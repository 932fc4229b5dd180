// Sharing out the day's watering among the trucks.
import server/backend { Now, Staff, Tx }
import ../share/press { Press }
import ../share/tags { Tag }
import ../share/units { Name, Tenths, yard }
import ./advice { Offer }
import ./reckoning
import ./rounds { UntakenPark }
import ./state { State }
import ./stops { Proposal }
import ./summary
import ./survey { Survey }

pub type StopCount = Int where 0 <= it <= 10, "Enter from 0 to 10 stops."

// A truck that has no quota gets no stops.
pub data Quota { truck_id: Text, stops: StopCount }

pub data PlannedStop { truck_id: Text, truck: Name, offer: Offer }

// The stops are in the order of the trucks' turns.
pub data Plan { stops: List<PlannedStop>, untaken_loads: Tenths }

export query preview(_: Staff, db: State, now: Now, quotas: List<Quota>) -> Plan {
  claim succeeds and every stop in result.stops { rounds.are_untaken(stop.offer.runs, db, now) }

  fleet = rounds.trucks_by_name(db)
  var parks = rounds.untaken(db, now, summary.summarize(db, now).parks)
  var planned = List<PlannedStop>()
  for turn in 0..(quotas.map(it => it.stops).max() else 0) {
    invariant has_only_untaken(planned, parks, db, now)

    for (truck_id, truck) in fleet {
      quota = quotas.first_where(it => it.truck_id == truck_id) else continue
      if turn >= quota.stops { continue }
      offer = copy (advice.best_offers(parks, yard, truck.capacity).first() else continue)
      at = parks.find_where(it => it.id == offer.park_id) else panic("the offer is in a park")
      set_aside(edit parks[at], offer)
      planned.push(PlannedStop { truck_id, truck: truck.name, offer })
    }
  }

  Plan { stops: planned, untaken_loads: db.rule.tankloads(rounds.liters_in(parks)) }
}

spec fn has_only_untaken(
  planned: [PlannedStop],
  parks: [UntakenPark],
  db: State,
  now: Moment,
) -> Bool {
  every stop in planned { rounds.are_untaken(stop.offer.runs, db, now) } and every park in parks {
    survey.is_thirstiest_first(park.stretches) and rounds.are_untaken(park.stretches, db, now)
  }
}

fn set_aside(edit park: UntakenPark, offer: Offer) {
  claim if survey.is_thirstiest_first((old park).stretches) {
    survey.is_thirstiest_first(park.stretches)
  }

  claim every tag: Tag {
    if park.stretches.any(it => it.tags.has(tag)) {
      (old park).stretches.any(it => it.tags.has(tag))
    }
  }

  park.stretches =
    survey.short_among(park.stretches, tag => not offer.runs.any(run => run.tags.has(tag)))
}

// This is sent the stops that were shown, since a plan that was worked out afresh might differ. If
// one is refused, the whole change is.
export mutation save(
  _: Staff,
  edit db: State,
  edit tx: Tx,
  proposals: List<Proposal>,
  _press: Press = 0,
) {
  claim if succeeds {
    every proposal in proposals {
      proposal.is_fair(old db, reckoning.of(old db, (old tx).now), (old tx).now)
    }
  }

  claim stops.changes_only_stops(old db, db)

  found = Survey(db, tx.now)
  stops.forget_ended(edit db, tx.now)
  for done, proposal in proposals {
    invariant stops.changes_only_stops(old db, db) and stops.keeps_the_taken(old db, db, tx.now)
    invariant every earlier in proposals[..done] { earlier.is_fair(old db, found.log, tx.now) }

    _ = stops.record(edit db, edit tx, found, proposal)
  }
}
