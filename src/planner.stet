// Fits one trip into the room that's left, or says which night defeats it. It reserves nothing.
import json { Json }
import time { Date }
import ./application { Application, Trip }
import ./itinerary { Itinerary, lay_out, night_of }
import ./ledger { Ledger }
import ./trail { Trail }

// Why a party can't stay at a camp on a night.
pub type Obstacle is Json =
  | out_of_season
  | closed
  | full  // too few places are left for the whole party

// The night that a trip couldn't get past, and the camp that was asked for on that night.
pub data Defeat is Json { night: Date, camp: Text, obstacle: Obstacle }

pub type Plan = found(Itinerary) | defeated(Defeat)

// One party's turn in the draw.
pub data Turn { trail: read Trail, booked: read Ledger, party: read Application }

pub fn Turn.plan(self, trip: Trip) -> Plan {
  if @first_blocked_night(trip) is some(defeat) { return :defeated(defeat) }
  :found(lay_out(@trail, trip, trip.first_night, trip.camps))
}

fn Turn.first_blocked_night(self, trip: Trip) -> Defeat? {
  for day, camp in trip.camps {
    night = night_of(trip.first_night, day)
    if @obstacle(camp, night) is some(obstacle) { return Defeat { night, camp, obstacle } }
  }

  none
}

fn Turn.obstacle(self, camp: Str, night: Date) -> Obstacle? {
  if not @trail.season.has(night) { return :out_of_season }
  if @trail.camp(camp).is_closed(night) { return :closed }
  if @booked.room_at(@trail, camp, night) < @party.party_size { return :full }
  none
}
