// Gives each party its turn, and reserves what it wins.
import json { Json }
import time { Date }
import ./application { Application, People }
import ./itinerary { Itinerary }
import ./ledger { Headcount, Ledger }
import ./neighbors { Neighbors }
import ./planner { Defeat, has_no_way, plan }
import ./rules { answers, hiker_count, stays_at }
import ./trail { Trail }
import ./turn { Turn }

pub data Outcome is Json {
  application: Text,
  people: People,
  party_size: Headcount,
  defeats: List<Defeat>,  // one for each trip that failed, in the party's order
  permit: Itinerary?,     // for the trip after those, or none if they all failed
}

// Returns an outcome for each party, in the same order.
pub fn allocate(trail: Trail, take booked: Ledger, parties: [Application]) -> List<Outcome> {
  proved require booked.is_within_capacity(trail)

  claim result.size == parties.size
  claim every at, outcome in result { answers(trail, parties[at], outcome) }
  claim every name, camp in trail.camps {
    every night: Date {
      (old booked).people_at(name, night) + hiker_count(result, name, night)
        <= camp.capacity_on(night)
    }
  }

  neighbors = Neighbors.new(trail)
  var outcomes = List<Outcome>()
  for at, party in parties {
    invariant outcomes.size == at
    invariant every camp: Text, night: Date {
      booked.people_at(camp, night)
        >= (old booked).people_at(camp, night) + hiker_count(outcomes, camp, night)
    }

    outcome = choose_trip(Turn { trail, neighbors, booked, party })
    if outcome.permit is some(permit) { reserve_trip(edit booked, trail, permit, party.party_size) }
    outcomes.push(outcome)
  }

  outcomes
}

fn choose_trip(turn: Turn) -> Outcome {
  claim answers(turn.trail, turn.party, result)
  claim if result.permit is some(permit) {
    every stay in permit.stays { turn.can_stay(stay.camp, stay.night) }
  }

  // A trip is only defeated if no way that the party permitted has room.
  claim every at, trip in turn.party.trips {
    if at < result.defeats.size { has_no_way(turn, trip) }
  }

  party = turn.party
  var outcome = Outcome {
    application: party.id,
    people: party.people,
    party_size: party.party_size,
    defeats: [],
    permit: none,
  }

  for trip in party.trips {
    match plan(turn, trip) {
      :found(permit) => return Outcome { ..outcome, permit }
      :defeated(defeat) => outcome.defeats.push(defeat)
    }
  }

  outcome
}

fn reserve_trip(edit booked: Ledger, trail: Trail, permit: Itinerary, party_size: Headcount) {
  proved require every stay in permit.stays {
    booked.has_room(trail, stay.camp, stay.night, party_size)
  }

  proved require every i, stay in permit.stays {
    every j in 0..i { permit.stays[j].night != stay.night }
  }

  claim if (old booked).is_within_capacity(trail) { booked.is_within_capacity(trail) }
  claim every camp: Text, night: Date {
    booked.people_at(camp, night)
      >= (old booked).people_at(camp, night)
        + if stays_at(permit.stays, camp, night) { party_size } else { 0 }
  }

  for stay in permit.stays { booked.reserve(trail, stay.camp, stay.night, party_size) }
}
