// Sharing out the day's watering among the trucks.
import server/backend { Now, Staff, Tx }
import ../share/units { Name, Tenths, yard }
import ./advice { Offer }
import ./rounds { UntakenPark }
import ./state { State }
import ./stops { Proposal }
import ./summary
import ./survey { Survey }

pub type StopCount = Int where 0 <= it <= 10, "Enter from 0 to 10 stops."

// A truck that has no quota gets no stops.
pub data Quota { truck_id: Text, stops: StopCount }

pub data PlannedStop { truck_id: Text, truck: Name, offer: Offer }

// The stops are in the order of the trucks' turns.
pub data Plan { stops: List<PlannedStop>, untaken_loads: Tenths }

export query preview(_: Staff, db: State, now: Now, quotas: List<Quota>) -> Plan {
  fleet = rounds.trucks_by_name(db)
  var parks = rounds.untaken(db, now, summary.summarize(db, now).parks)
  var planned = List<PlannedStop>()
  for turn in 0..(quotas.map(it => it.stops).max() else 0) {
    for (truck_id, truck) in fleet {
      quota = quotas.first_where(it => it.truck_id == truck_id) else continue
      if turn >= quota.stops { continue }
      offer = copy (advice.best_stops(parks, yard, truck.capacity).first() else continue)
      set_aside(edit parks, offer)
      planned.push(PlannedStop { truck_id, truck: truck.name, offer })
    }
  }

  Plan { stops: planned, untaken_loads: db.rule.tankloads(rounds.liters_in(parks)) }
}

fn set_aside(edit parks: List<UntakenPark>, offer: Offer) {
  for edit park in parks {
    if park.id != offer.park_id { continue }
    park.stretches =
      survey.short_among(park.stretches, tag => not offer.runs.any(run => run.tags.has(tag)))
  }
}

// This is sent the stops that were shown, since a plan that was worked out afresh might differ. If
// one is refused, the whole change is.
export mutation save(_: Staff, edit db: State, edit tx: Tx, proposals: List<Proposal>) {
  found = Survey(db, tx.now)
  stops.forget_ended(edit db, tx.now)
  for proposal in proposals { _ = stops.record(edit db, edit tx, found, proposal) }
}
