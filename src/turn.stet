// What a party finds on the trail when its turn comes.
import json { Json }
import time { Date }
import ./application { Application }
import ./ledger { Ledger }
import ./neighbors { Neighbors }
import ./rules { is_open }
import ./trail { Km, Trail, distance }

pub data Turn {
  trail: read Trail,
  neighbors: read Neighbors,
  booked: read Ledger,
  party: read Application,
}

// Why a party can't stay at a camp on a night.
pub type Obstacle is Json =
  | out_of_season
  | closed
  | full          // too few places are left for the whole party
  | out_of_reach  // there's room, but no permitted route leads through it

pub spec fn Turn.can_stay(self, camp: Str, night: Date) -> Bool {
  is_open(@trail, camp, night) and @booked.has_room(@trail, camp, night, @party.party_size)
}

// Looks at the camp alone, and not at the way there.
pub fn Turn.obstacle(self, camp: Str, night: Date) -> Obstacle? {
  claim (result is none) == @can_stay(camp, night)

  if not @trail.season.has(night) { return :out_of_season }
  if @trail.camp(camp).is_closed(night) { return :closed }
  if @booked.room_at(@trail, camp, night) < @party.party_size { return :full }
  none
}

pub fn Turn.can_walk(self, from_km: Km, to_km: Km) -> Bool {
  distance(from_km, to_km) <= @party.max_daily_km
}
