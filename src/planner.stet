// Fits one trip into the room that's left, or says which night defeats it. It reserves nothing.
import json { Json }
import time { Date }
import ./application { Trip }
import ./itinerary { Itinerary, lay_out }
import ./routes { find_route }
import ./rules { is_fair_permit }
import ./trail { Nights }
import ./turn { Obstacle, Turn }
import ./turn_rules { may_move }

// The night that a trip couldn't get past, and the camp that was asked for on that night.
pub data Defeat is Json { night: Date, camp: Text, obstacle: Obstacle }

pub type Plan = found(Itinerary) | defeated(Defeat)

// Tries the trip as it was asked for, then on other dates, and then through neighboring camps.
pub fn plan(turn: Turn, trip: Trip) -> Plan {
  claim if result is :found(permit) { is_fair_permit(turn.trail, turn.party, trip, permit) }
  claim if result is :found(permit) {
    every stay in permit.stays { turn.situation().can_stay(stay.camp, stay.night) }
  }

  claim if result is :found(permit) { turn.situation().alters_only_if_blocked(trip, permit) }
  claim if result is :defeated(_) { turn.situation().has_no_way(trip) }
  claim if result is :defeated(defeat) { turn.situation().is_explained_by(trip, defeat) }

  as_asked = lay_out(turn.trail, trip, 0, trip.camps)
  blocked_day = first_blocked_day(turn, trip, 0) else return :found(as_asked)
  shifts = permitted_shifts(trip, turn.trail.season)

  // A trip that's moved is altered, so the party's limit applies to it.
  if as_asked.has_no_day_over(turn.party.max_daily_km) {
    for at, shift in shifts {
      invariant every tried in shifts[..at] {
        not turn.situation().has_room_throughout(trip, tried)
      }

      if first_blocked_day(turn, trip, shift) is none {
        return :found(lay_out(turn.trail, trip, shift, trip.camps))
      }
    }
  }

  // No other dates will do for the camps that were asked for.
  prove every shift: Int {
    not (may_move(trip, turn.trail.season, shift)
      and turn.situation().is_walkable(trip, shift, trip.camps))
  }

  if not trip.allows_neighbors { return :defeated(defeat_on(turn, trip, blocked_day)) }

  stuck_day = match find_route(turn, trip, 0) {
    :through(camps) => return :found(lay_out(turn.trail, trip, 0, camps))
    :stuck(day) => day
  }

  for shift in shifts {
    if find_route(turn, trip, shift) is :through(camps) {
      return :found(lay_out(turn.trail, trip, shift, camps))
    }
  }

  // A night that a neighbor would have saved isn't to blame. But a trip as asked has no daily
  // limit, so it may get further than any altered one.
  :defeated(defeat_on(turn, trip, max(blocked_day, stuck_day)))
}

// Whether the trip may be moved by just this many days, which may be 0, and then has a way.
pub fn fits_when_moved(turn: Turn, trip: Trip, shift: Int) -> Bool {
  claim result == turn.situation().has_way_at(trip, shift)

  (earliest, latest) = shift_range(trip, turn.trail.season)
  if shift < earliest or shift > latest { return false }
  if first_blocked_day(turn, trip, shift) is none {
    if shift == 0 { return true }
    if lay_out(turn.trail, trip, shift, trip.camps).has_no_day_over(turn.party.max_daily_km) {
      return true
    }
  }

  trip.allows_neighbors and find_route(turn, trip, shift) is :through(_)
}

// Lists the numbers of days that a trip may move by without leaving the season. The smallest moves
// come first, and earlier comes before later.
fn permitted_shifts(trip: Trip, season: Nights) -> List<Int> {
  claim every shift in result { -trip.days_earlier <= shift <= trip.days_later }
  claim every shift: Int {
    if shift != 0 and may_move(trip, season, shift) { result.has(shift) }
  }

  (earliest, latest) = shift_range(trip, season)
  var shifts = List<Int>()
  for shift in earliest..=latest {
    if shift != 0 { shifts.push(shift) }
  }

  shifts.sort_by(shift => (shift.abs(), shift))
  shifts
}

fn shift_range(trip: Trip, season: Nights) -> (Int, Int) {
  claim every shift: Int {
    (result.0 <= shift <= result.1) == may_move(trip, season, shift)
  }

  last_night = trip.night_after(trip.camps.size - 1)
  earliest = max(-trip.days_earlier, time.days_between(trip.first_night, season.first))
  latest = min(trip.days_later, time.days_between(last_night, season.last))
  (earliest, latest)
}

fn first_blocked_day(turn: Turn, trip: Trip, shift: Int) -> Size? {
  claim (result is none) == turn.situation().has_room_throughout(trip, shift)
  claim if result is some(day) {
    day < trip.camps.size
      and turn.situation().has_room_for(trip, shift, day)
      and not turn.situation().has_room_for(trip, shift, day + 1)
  }

  for day, camp in trip.camps {
    if turn.obstacle(camp, trip.night_after(shift + day)) is not none { return day }
  }

  none
}

fn defeat_on(turn: Turn, trip: Trip, day: Size) -> Defeat {
  proved require turn.situation().has_way_past(trip, day)
  proved require not turn.situation().has_way_past(trip, day + 1)

  claim turn.situation().is_explained_by(trip, result)

  (camp, night) = (trip.camps[day], trip.night_after(day))
  Defeat { night, camp, obstacle: turn.obstacle(camp, night) else :out_of_reach }
}
