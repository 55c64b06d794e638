// Finds out quickly whether a waiting party can now be served.
//
// It had no way at its last turn, and since then only the nights that an update gave up have gained
// any room. So a way that it has now stays at one of those, which leaves few dates to try.
import time { Date }
import ./allocation { Outcome }
import ./application { Trip }
import ./ledger { Ledger }
import ./planner { fits_when_moved }
import ./restrictions { Restrictions }
import ./rules { are_neighbors, hikers_in }
import ./trail { Trail }
import ./turn { Turn }
import ./turn_rules { Situation, is_new_night, new_way_has_new_night }
import ./update_rules { is_closed_by, is_past }

// A night that an update gives up at a camp, and the room that it had until then.
pub data Freed { camp: Text, night: Date, room_before: Int }

// `booked` still holds the permits.
pub fn nights_held_by(outcomes: [Outcome], trail: Trail, booked: Ledger) -> Set<Freed> {
  claim every outcome in outcomes {
    every camp: Text, night: Date {
      hikers_in(outcome, camp, night) == 0 or was_freed(result, trail, booked, camp, night)
    }
  }

  var freed = Set<Freed>()
  for outcome in outcomes {
    permit = outcome.permit else continue
    spec so_far = freed
    for day, stay in permit.stays {
      invariant every each in so_far { freed.has(each) }
      invariant every earlier in permit.stays[..day] {
        was_freed(freed, trail, booked, earlier.camp, earlier.night)
      }

      room_before = booked.room_at(trail, stay.camp, stay.night)
      freed.add(Freed { camp: stay.camp, night: stay.night, room_before })
    }
  }

  freed
}

pub spec fn was_freed(
  freed: Set<Freed>,
  trail: Trail,
  booked: Ledger,
  name: Str,
  night: Date,
) -> Bool {
  trail.camps.get(name) is some(camp) and any each in freed {
    each.camp == name
      and each.night == night
      and each.room_before == camp.capacity_on(night) - booked.people_at(name, night)
  }
}

// The party was stuck, and each night where it can newly stay is among those that were freed.
pub spec fn gained_only(before: Situation, now: Situation, freed: Set<Freed>) -> Bool {
  identical(before.trail, now.trail)
    and identical(before.party, now.party)
    and before.is_stuck()
    and every camp: Text, night: Date {
      if now.can_stay(camp, night) and not before.can_stay(camp, night) {
        any each in freed {
          each.camp == camp and each.night == night and each.room_before < now.party.party_size
        }
      }
    }
}

// A night that has newly got room for a party of more than `room_before` people, and up to `room`.
data Opening { camp: Text, day: Int, room_before: Int, room: Int }

pub type Openings {
  near: Map<Text, List<Opening>> = Map(),  // by the camps that they're at or are neighbors of

  // These rule out most parties without a lookup.
  first_day: Int = Int.max_value(),
  last_day: Int = Int.min_value(),
  most_room: Int = 0,
}
  claim every _, openings in @near {
    every opening in openings {
      @first_day <= opening.day <= @last_day and opening.room <= @most_room
    }
  }

// What it finds doesn't depend on whose turn it is.
pub fn Openings.new(turn: Turn, freed: Set<Freed>) -> Openings {
  claim result.has_all(turn.trail, turn.booked, turn.restrictions, freed)

  var openings = Openings {}
  for each in freed {
    invariant every done in freed {
      _rest.has(done) or openings.has(turn.trail, turn.booked, turn.restrictions, done)
    }

    Freed { camp, night, room_before } = each
    room = turn.booked.room_at(turn.trail, camp, night)
    if room > room_before
        and not turn.restrictions.is_too_late(night)
        and not turn.restrictions.is_closed(camp, night) {
      openings.add(
        Opening { camp, day: night.day_number(), room_before, room },
        turn.neighbors.choices_for(camp),
      )
    }
  }

  openings
}

fn Openings.add(edit self, opening: Opening, nearby: [Text]) {
  claim every asked: Text, other: Opening {
    if (old self).lists(asked, other) or nearby.has(asked) and other == opening {
      @lists(asked, other)
    }
  }

  @first_day = min(@first_day, opening.day)
  @last_day = max(@last_day, opening.day)
  @most_room = max(@most_room, opening.room)
  for camp in nearby { @near.get_or_insert(camp, []).push(opening) }
}

pub fn Openings.can_serve(self, turn: Turn) -> Bool {
  claim if not result { @are_no_use(turn.situation()) }

  turn.party.party_size <= @most_room and turn.party.trips.any(trip => @make_way_for(turn, trip))
}

fn Openings.make_way_for(self, turn: Turn, trip: Trip) -> Bool {
  claim if not result {
    every day in 0..trip.camps.size { @are_no_use_on(turn.situation(), trip, day) }
  }

  first_day = Int(trip.first_night.day_number())
  var tried = Set<Int>()
  for day, asked in trip.camps {
    invariant every shift in tried { not turn.situation().has_way_at(trip, shift) }
    invariant every earlier in 0..day { @are_no_use_on(turn.situation(), trip, earlier) }

    asked_day = first_day + day
    if asked_day + trip.days_later < @first_day or asked_day - trip.days_earlier > @last_day {
      continue
    }

    openings = @near.get(asked) else continue
    for at, opening in openings {
      invariant every shift in tried { not turn.situation().has_way_at(trip, shift) }
      invariant every earlier in openings[..at] { is_no_use(earlier, turn.situation(), trip, day) }

      shift = opening.day - asked_day
      if -trip.days_earlier <= shift <= trip.days_later
          and opening.room_before < turn.party.party_size <= opening.room
          and (trip.allows_neighbors or opening.camp == asked)
          and tried.add(shift)
          and fits_when_moved(turn, trip, shift) {
        return true
      }
    }
  }

  false
}

spec fn Openings.lists(self, asked: Str, opening: Opening) -> Bool {
  @near.get(asked) is some(openings) and openings.has(opening)
}

// If the night has gained room and may be booked, it's listed for each neighbor of its camp.
spec fn Openings.has(
  self,
  trail: Trail,
  booked: Ledger,
  restrictions: Restrictions,
  freed: Freed,
) -> Bool {
  camp = trail.camps.get(freed.camp) else return true
  room = camp.capacity_on(freed.night) - booked.people_at(freed.camp, freed.night)
  room <= freed.room_before
    or is_past(restrictions.updates, freed.night)
    or is_closed_by(restrictions.updates, freed.camp, freed.night)
    or every asked: Text {
      if are_neighbors(trail, freed.camp, asked) {
        any opening: Opening {
          @lists(asked, opening)
            and opening.camp == freed.camp
            and opening.day == time.epoch_day(freed.night)
            and opening.room_before == freed.room_before
            and opening.room == room
        }
      }
    }
}

pub spec fn Openings.has_all(
  self,
  trail: Trail,
  booked: Ledger,
  restrictions: Restrictions,
  freed: Set<Freed>,
) -> Bool {
  opaque
  every each in freed { @has(trail, booked, restrictions, each) }
}

pub spec fn Openings.are_no_use(self, now: Situation) -> Bool {
  every trip in now.party.trips {
    every day in 0..trip.camps.size { @are_no_use_on(now, trip, day) }
  }
}

spec fn Openings.are_no_use_on(self, now: Situation, trip: Trip, day: Int) -> Bool {
  if trip.camps.get(day) is some(asked) and @near.get(asked) is some(openings) {
    every opening in openings { is_no_use(opening, now, trip, day) }
  }
}

// The opening isn't new to the party, or the trip has no way that spends `day` on its night.
spec fn is_no_use(opening: Opening, now: Situation, trip: Trip, day: Int) -> Bool {
  shift = opening.day - time.epoch_day(trip.first_night) - day
  not (-trip.days_earlier <= shift <= trip.days_later
    and opening.room_before < now.party.party_size <= opening.room
    and (trip.allows_neighbors or trip.camps.get(day) == opening.camp)
    and now.has_way_at(trip, shift))
}

// Skipping a turn costs the party nothing.
pub proof fn is_still_stuck(openings: Openings, turn: Turn, before: Situation, freed: Set<Freed>) {
  require openings.has_all(turn.trail, turn.booked, turn.restrictions, freed)
  require openings.are_no_use(turn.situation())
  require gained_only(before, turn.situation(), freed)

  claim turn.situation().is_stuck()

  now = turn.situation()
  prove every trip in now.party.trips {
    every shift: Int { not now.has_way_at(trip, shift) }
  } by {
    if now.has_way_at(trip, shift) {
      new_way_has_new_night(before, now, trip, shift)
      prove every day: Int, camp: Text {
        not is_new_night(before, now, trip, shift, day, camp)
      } by {
        if is_new_night(before, now, trip, shift, day, camp) {
          prove are_neighbors(now.trail, camp, trip.camps[day])
          prove openings.are_no_use_on(now, trip, day)
          prove every each in freed {
            openings.has(turn.trail, turn.booked, turn.restrictions, each)
          }
        }
      }
    }
  }
}
