// What a party finds on the trail when its turn comes.
import json { Json }
import time { Date }
import ./allocation { Outcome }
import ./application { Application }
import ./crews { CrewStay }
import ./ledger { Ledger }
import ./neighbors { Neighbors }
import ./restrictions { Restrictions }
import ./trail { Km, Trail, distance }
import ./turn_rules { Situation }

pub type Turn {
  pub readonly trail: read Trail,
  pub readonly neighbors: read Neighbors,
  pub readonly booked: read Ledger,
  pub readonly restrictions: read Restrictions,
  pub readonly party: read Application,
  crew_plans: ProofOnly<List<CrewStay>>,
  earlier: ProofOnly<List<Outcome>>,
}
  claim @neighbors.are_those_of(@trail)
  claim @booked.holds_only(@crew_plans, @earlier)

pub fn Turn.new(
  trail: Trail,
  neighbors: Neighbors,
  booked: Ledger,
  restrictions: Restrictions,
  party: Application,
  crew_plans: [CrewStay],
  earlier: ProofOnly<List<Outcome>>,
) -> Turn {
  from trail, neighbors, booked, restrictions, party

  proved require neighbors.are_those_of(trail)
  proved require booked.holds_only(crew_plans, earlier)

  Turn {
    trail,
    neighbors,
    booked,
    restrictions,
    party,
    crew_plans: proof_only(crew_plans),
    earlier,
  }
}

pub spec fn Turn.situation(self) -> Situation {
  Situation {
    trail: @trail,
    crew_plans: @crew_plans,
    earlier: @earlier,
    party: @party,
    updates: @restrictions.updates,
  }
}

// Why a party can't stay at a camp on a night.
pub type Obstacle is Json =
  | out_of_season
  | closed
  | full          // too few places are left for the whole party
  | out_of_reach  // there's room, but no permitted route leads through it
  | too_late      // the night is on or before the date of the update

// Looks at the camp alone, and not at the way there.
pub fn Turn.obstacle(self, camp: Str, night: Date) -> Obstacle? {
  claim (result is none) == @situation().can_stay(camp, night)
  claim (result else :out_of_reach) == @situation().obstacle_at(camp, night)

  if @restrictions.is_too_late(night) { return :too_late }
  if not @trail.season.has(night) { return :out_of_season }
  if @trail.camp(camp).is_closed(night) or @restrictions.is_closed(camp, night) { return :closed }
  if @booked.room_at(@trail, camp, night) < @party.party_size { return :full }
  none
}

pub fn Turn.can_walk(self, from_km: Km, to_km: Km) -> Bool {
  distance(from_km, to_km) <= @party.max_daily_km
}
