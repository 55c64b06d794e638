// Reserves room for the maintenance crews, which come before every hiker.
import json { Json }
import time { Date }
import ./ledger { Headcount, Ledger }
import ./problem { Problem }
import ./rules { crew_count, crew_in, crews_fit }
import ./trail { Nights, Trail }

// One line of a work plan. A crew that moves along the trail has a line for each camp.
pub data CrewStay is Json { crew: Text, size: Headcount, camp: Text, nights: Nights }

// Returns a ledger that holds only the crews. Closures and the season are for hikers, so a crew is
// bound by capacity alone.
pub fn reserve_crews(trail: Trail, plans: [CrewStay]) -> Ledger {
  claim succeeds == crews_fit(trail, plans)
  claim if succeeds { result.is_within_capacity(trail) }
  claim if succeeds {
    every camp: Text, night: Date {
      result.people_at(camp, night) == crew_count(plans, camp, night)
    }
  }

  var booked = Ledger.new()
  for at, stay in plans {
    // The ledger holds just the crews so far, so a stay that doesn't fit is the plans' own fault.
    invariant every camp: Text, night: Date {
      booked.people_at(camp, night) == crew_count(plans[..at], camp, night)
    }

    prove every camp: Text, night: Date {
      booked.people_at(camp, night) + crew_in(stay, camp, night) <= crew_count(plans, camp, night)
    }

    if not trail.camps.has(stay.camp) { fail Problem.unknown_crew_camp(stay.crew, stay.camp) }
    if booked.first_night_too_full(trail, stay) is some(night) {
      fail Problem.crew_does_not_fit(stay.crew, stay.camp, night)
    }

    booked.reserve_stay(trail, stay)
  }

  booked
}
