// Gives each party its turn, and reserves what it wins.
import json { Json }
import ./application { Application, People }
import ./itinerary { Itinerary }
import ./ledger { Headcount, Ledger }
import ./neighbors { Neighbors }
import ./planner { Defeat, plan }
import ./trail { Trail }
import ./turn { Turn }

pub data Outcome is Json {
  application: Text,
  people: People,
  party_size: Headcount,
  defeats: List<Defeat>,  // one for each trip that failed, in the party's order
  permit: Itinerary?,     // for the trip after those, or none if they all failed
}

// Returns an outcome for each party, in the same order.
pub fn allocate(trail: Trail, take booked: Ledger, parties: [Application]) -> List<Outcome> {
  neighbors = Neighbors.new(trail)
  var outcomes = List<Outcome>()
  for party in parties {
    outcome = choose_trip(Turn { trail, neighbors, booked, party })
    if outcome.permit is some(permit) { reserve_trip(edit booked, trail, permit, party.party_size) }
    outcomes.push(outcome)
  }

  outcomes
}

fn choose_trip(turn: Turn) -> Outcome {
  party = turn.party
  var outcome = Outcome {
    application: party.id,
    people: party.people,
    party_size: party.party_size,
    defeats: [],
    permit: none,
  }

  for trip in party.trips {
    match plan(turn, trip) {
      :found(permit) => return Outcome { ..outcome, permit }
      :defeated(defeat) => outcome.defeats.push(defeat)
    }
  }

  outcome
}

fn reserve_trip(edit booked: Ledger, trail: Trail, permit: Itinerary, party_size: Headcount) {
  for stay in permit.stays { booked.reserve(trail, stay.camp, stay.night, party_size) }
}
