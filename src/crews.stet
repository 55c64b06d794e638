// Reserves room for the maintenance crews, which come before every hiker.
import json { Json }
import ./ledger { Headcount, Ledger }
import ./problem { Problem }
import ./trail { Nights, Trail }

// One line of a work plan. A crew that moves along the trail has a line for each camp.
pub data CrewStay is Json { crew: Text, size: Headcount, camp: Text, nights: Nights }

// Returns a ledger that holds only the crews. Closures and the season are for hikers, so a crew is
// bound by capacity alone.
pub fn reserve_crews(trail: Trail, plans: [CrewStay]) -> Ledger {
  var booked = Ledger.new()
  for stay in plans { reserve_stay(edit booked, trail, stay) }
  booked
}

fn reserve_stay(edit booked: Ledger, trail: Trail, stay: CrewStay) {
  if not trail.camps.has(stay.camp) { fail Problem.unknown_crew_camp(stay.crew, stay.camp) }
  for night in stay.nights.first.through(stay.nights.last) {
    if stay.size > booked.room_at(trail, stay.camp, night) {
      fail Problem.crew_does_not_fit(stay.crew, stay.camp, night)
    }

    booked.reserve(trail, stay.camp, night, stay.size)
  }
}
