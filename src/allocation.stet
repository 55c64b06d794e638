// Gives each party its turn, and reserves what it wins.
import json { Json }
import time { Date }
import ./application { Application, People }
import ./crews { CrewStay }
import ./itinerary { Itinerary }
import ./ledger { Headcount, Ledger }
import ./neighbors { Neighbors }
import ./planner { Defeat, plan }
import ./restrictions { Restrictions }
import ./rules { everyone_fits, stays_at }
import ./trail { Trail }
import ./turn { Turn }
import ./turn_rules { Situation }

pub data Outcome is Json {
  application: Text,
  people: People,
  party_size: Headcount,
  defeats: List<Defeat>,  // one for each trip that failed, in the party's order
  permit: Itinerary?,     // for the trip after those, or none if they all failed
}

pub data Allocation {
  outcomes: List<Outcome>,
  booked: Ledger,  // the room that the crews and the winners hold
}

// Returns an outcome for each party, in the same order. `crew_room` holds just the crews.
pub fn allocate(
  trail: Trail,
  crew_plans: [CrewStay],
  take crew_room: Ledger,
  parties: [Application],
) -> Allocation {
  proved require crew_room.holds_only(crew_plans, []) and crew_room.is_within_capacity(trail)

  claim result.outcomes.size == parties.size
  claim result.booked.holds_only(crew_plans, result.outcomes)
  claim every at, outcome in result.outcomes {
    Situation {
      trail,
      crew_plans,
      earlier: result.outcomes[..at],
      party: parties[at],
    }.is_served_by(outcome)
  }

  claim everyone_fits(trail, crew_plans, result.outcomes)

  (neighbors, restrictions) = (Neighbors.new(trail), Restrictions.new())
  var booked = crew_room, outcomes = List<Outcome>()
  for at, party in parties {
    // The ledger agrees with the outcomes so far, so each turn is judged by the room that they
    // left.
    invariant booked.holds_only(crew_plans, outcomes)
    invariant outcomes.size == at
    invariant every place, outcome in outcomes {
      Situation {
        trail,
        crew_plans,
        earlier: outcomes[..place],
        party: parties[place],
      }.is_served_by(outcome)
    }

    outcome = choose_trip(
      Turn(trail, neighbors, booked, restrictions, party, crew_plans, proof_only(outcomes))
    )
    if outcome.permit is some(permit) { reserve_trip(edit booked, trail, permit, party.party_size) }
    outcomes.push(outcome)
  }

  Allocation { outcomes, booked }
}

pub fn choose_trip(turn: Turn) -> Outcome {
  claim turn.situation().is_served_by(result)
  claim if result.permit is some(permit) {
    every stay in permit.stays { turn.situation().can_stay(stay.camp, stay.night) }
  }

  party = turn.party
  var outcome = Outcome {
    application: party.id,
    people: party.people,
    party_size: party.party_size,
    defeats: [],
    permit: none,
  }

  for trip in party.trips {
    match plan(turn, trip) {
      :found(permit) => return Outcome { ..outcome, permit }
      :defeated(defeat) => outcome.defeats.push(defeat)
    }
  }

  outcome
}

pub fn reserve_trip(edit booked: Ledger, trail: Trail, permit: Itinerary, party_size: Headcount) {
  proved require every stay in permit.stays {
    booked.has_room(trail, stay.camp, stay.night, party_size)
  }

  proved require every i, stay in permit.stays {
    every j in 0..i { permit.stays[j].night != stay.night }
  }

  claim if (old booked).is_within_capacity(trail) { booked.is_within_capacity(trail) }
  claim every camp: Text, night: Date {
    booked.people_at(camp, night)
      == (old booked).people_at(camp, night)
        + if stays_at(permit.stays, camp, night) { party_size } else { 0 }
  }

  for stay in permit.stays { booked.reserve(trail, stay.camp, stay.night, party_size) }
}

pub fn release_trip(edit booked: Ledger, permit: Itinerary, party_size: Headcount) {
  proved require every i, stay in permit.stays {
    every j in 0..i { permit.stays[j].night != stay.night }
  }

  claim every camp: Text, night: Date {
    booked.people_at(camp, night)
      == (old booked).people_at(camp, night)
        - if stays_at(permit.stays, camp, night) { party_size } else { 0 }
  }

  for stay in permit.stays { booked.release(stay.camp, stay.night, party_size) }
}
