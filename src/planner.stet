// Fits one trip into the room that's left, or says which night defeats it. It reserves nothing.
import json { Json }
import time { Date }
import ./application { Application, Trip }
import ./itinerary { Itinerary, lay_out }
import ./ledger { Ledger }
import ./trail { Nights, Trail }

// Why a party can't stay at a camp on a night.
pub type Obstacle is Json =
  | out_of_season
  | closed
  | full  // too few places are left for the whole party

// The night that a trip couldn't get past, and the camp that was asked for on that night.
pub data Defeat is Json { night: Date, camp: Text, obstacle: Obstacle }

pub type Plan = found(Itinerary) | defeated(Defeat)

// One party's turn in the draw.
pub data Turn { trail: read Trail, booked: read Ledger, party: read Application }

// Tries the trip as it was asked for, and then on other dates.
pub fn Turn.plan(self, trip: Trip) -> Plan {
  as_asked = lay_out(@trail, trip, 0, trip.camps)
  defeat = @first_blocked_night(trip, 0) else return :found(as_asked)

  // A trip that's moved is altered, so the party's limit applies to it.
  if as_asked.has_no_day_over(@party.max_daily_km) {
    for shift in shifts(trip, @trail.season) {
      if @first_blocked_night(trip, shift) is none {
        return :found(lay_out(@trail, trip, shift, trip.camps))
      }
    }
  }

  :defeated(defeat)
}

// Lists the numbers of days that a trip may move by without leaving the season. The smallest moves
// come first, and earlier comes before later.
fn shifts(trip: Trip, season: Nights) -> List<Int> {
  last_night = trip.night_after(trip.camps.size - 1)
  earliest = max(-trip.days_earlier, time.days_between(trip.first_night, season.first))
  latest = min(trip.days_later, time.days_between(last_night, season.last))
  var permitted = List<Int>()
  for shift in earliest..=latest { permitted.push(shift) }
  permitted.sort_by(shift => (shift.abs(), shift))
  permitted
}

fn Turn.first_blocked_night(self, trip: Trip, shift: Int) -> Defeat? {
  for day, camp in trip.camps {
    night = trip.night_after(shift + day)
    if @obstacle(camp, night) is some(obstacle) { return Defeat { night, camp, obstacle } }
  }

  none
}

fn Turn.obstacle(self, camp: Str, night: Date) -> Obstacle? {
  if not @trail.season.has(night) { return :out_of_season }
  if @trail.camp(camp).is_closed(night) { return :closed }
  if @booked.room_at(@trail, camp, night) < @party.party_size { return :full }
  none
}
