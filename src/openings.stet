// Finds out quickly whether a waiting party can now be served.
//
// It had no way at its last turn, and since then only the nights that an update gave up have gained
// any room. So a way that it has now stays at one of those, which leaves few dates to try.
import time { Date }
import ./allocation { Outcome }
import ./application { Trip }
import ./ledger { Ledger }
import ./planner { fits_when_moved }
import ./trail { Trail }
import ./turn { Turn }

// A night that an update gives up at a camp, and the room that it had until then.
pub data Freed { camp: Text, night: Date, room_before: Int }

// `booked` still holds the permits.
pub fn nights_held_by(outcomes: [Outcome], trail: Trail, booked: Ledger) -> Set<Freed> {
  var freed = Set<Freed>()
  for outcome in outcomes {
    permit = outcome.permit else continue
    for stay in permit.stays {
      room_before = booked.room_at(trail, stay.camp, stay.night)
      freed.add(Freed { camp: stay.camp, night: stay.night, room_before })
    }
  }

  freed
}

// A night that has newly got room for a party of more than `room_before` people, and up to `room`.
data Opening { camp: Text, day: Int, room_before: Int, room: Int }

pub type Openings {
  near: Map<Text, List<Opening>> = Map(),  // by the camps that they're at or are neighbors of

  // These rule out most parties without a lookup.
  first_day: Int = Int.max_value(),
  last_day: Int = Int.min_value(),
  most_room: Int = 0,
}

// What it finds doesn't depend on whose turn it is.
pub fn Openings.new(turn: Turn, freed: Set<Freed>) -> Openings {
  var openings = Openings {}
  for each in freed {
    Freed { camp, night, room_before } = each
    room = turn.booked.room_at(turn.trail, camp, night)
    if room > room_before
        and not turn.restrictions.is_too_late(night)
        and not turn.restrictions.is_closed(camp, night) {
      openings.add(
        Opening { camp, day: night.day_number(), room_before, room },
        turn.neighbors.choices_for(camp),
      )
    }
  }

  openings
}

fn Openings.add(edit self, opening: Opening, nearby: [Text]) {
  @first_day = min(@first_day, opening.day)
  @last_day = max(@last_day, opening.day)
  @most_room = max(@most_room, opening.room)
  for camp in nearby { @near.get_or_insert(camp, []).push(opening) }
}

pub fn Openings.can_serve(self, turn: Turn) -> Bool {
  turn.party.party_size <= @most_room and turn.party.trips.any(trip => @make_way_for(turn, trip))
}

fn Openings.make_way_for(self, turn: Turn, trip: Trip) -> Bool {
  first_day = Int(trip.first_night.day_number())
  var tried = Set<Int>()
  for day, asked in trip.camps {
    asked_day = first_day + day
    if asked_day + trip.days_later < @first_day or asked_day - trip.days_earlier > @last_day {
      continue
    }

    for opening in @near.get(asked) else continue {
      shift = opening.day - asked_day
      if -trip.days_earlier <= shift <= trip.days_later
          and opening.room_before < turn.party.party_size <= opening.room
          and (trip.allows_neighbors or opening.camp == asked)
          and tried.add(shift)
          and fits_when_moved(turn, trip, shift) {
        return true
      }
    }
  }

  false
}
