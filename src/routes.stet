// Searches for a way around blocked camps, through their neighbors.
//
// A change of camp alters two days' walks, so it may force a change on the night before or after.
// The search therefore goes night by night, and keeps the best way to each camp that it can reach.
import ./application { Trip }
import ./rules { are_neighbors, camp_km }
import ./trail { Km }
import ./turn { Turn }
import ./turn_rules { open_night_by_night }

pub type Route =
  | through(camps: List<Text>)
  | stuck(day: Size)  // the first day that no route can finish, counting from 0

// A camp that can be reached on some night, and the best way there.
data Stop {
  camp: Str,
  km: Km,
  changes: Int,    // the nights so far that aren't at the camp that was asked for
  previous: Size,  // which of the stops on the night before it's reached from
}

// Finds the route that changes the fewest camps, with the trip moved by `shift` days.
pub fn find_route(turn: Turn, trip: Trip, shift: Int) -> Route {
  claim if result is :through(camps) { turn.situation().is_open_route(trip, shift, camps) }
  claim if result is :stuck(_) {
    every camps: List<Text> { not turn.situation().is_open_route(trip, shift, camps) }
  }

  claim if result is :stuck(day) {
    day < trip.camps.size
      and (any camps: List<Text> { turn.situation().gets_past(trip, shift, camps, day) })
      and every camps: List<Text> { not turn.situation().gets_past(trip, shift, camps, day + 1) }
  }

  prove every camps: List<Text> {
    turn.situation().is_open_route(trip, shift, camps)
      == (camps.size == trip.camps.size
        and turn.situation().gets_past(trip, shift, camps, camps.size))
  } by {
    if camps.size == trip.camps.size { open_night_by_night(turn.situation(), trip, shift, camps) }
  }

  var nights = List<List<Stop>>()
  for day in 0..trip.camps.size {
    invariant nights.size == day
    invariant are_linked(turn, trip, shift, nights)
    invariant every camps: List<Text> {
      if day > 0 and turn.situation().gets_past(trip, shift, camps, day) {
        has_stop(nights[day - 1], camps[day - 1])
      }
    }

    stops = reachable_stops(turn, trip, shift, nights)
    if stops.is_empty() {
      proof way_gets_past(turn, trip, shift, nights, 0)
      return :stuck(day)
    }

    nights.push(stops)
  }

  path = trace_back(nights)
  :through(List<Text>.filled_by(path.size, day => nights[day][path[day]].camp))
}

// Lists the stops for the night that follows `nights`.
fn reachable_stops(turn: Turn, trip: Trip, shift: Int, nights: [List<Stop>]) -> List<Stop> {
  from turn

  proved require every at, stops in nights {
    every stop in stops { is_reached(turn, trip, shift, at, stop) }
  }

  claim every stop in result { is_reached(turn, trip, shift, nights.size, stop) }
  claim if nights.size > 0 {
    every stop in result {
      follows(turn, trip, nights.size, nights[nights.size - 1], stop)
    }
  }

  // No way onward is missed.
  claim every camps: List<Text> {
    if turn.situation().gets_past(trip, shift, camps, nights.size + 1)
        and (nights.size == 0 or has_stop(nights[nights.size - 1], camps[nights.size - 1])) {
      has_stop(result, camps[nights.size])
    }
  }

  day = nights.size
  var stops = List<Stop>()
  choices = turn.neighbors.choices_for(trip.camps[day])
  for at, camp in choices {
    invariant every stop in stops { is_reached(turn, trip, shift, day, stop) }
    invariant every camps: List<Text> {
      if turn.situation().gets_past(trip, shift, camps, day + 1)
          and (day == 0 or has_stop(nights[day - 1], camps[day - 1]))
          and choices[..at].has(camps[day]) {
        has_stop(stops, camps[day])
      }
    }

    if not suits_night(turn, trip, shift, day, camp) { continue }
    var stop = Stop {
      camp,
      km: turn.trail.camp(camp).km,
      changes: Int(camp != trip.camps[day]),
      previous: 0,
    }

    if day > 0 {
      stop.previous = best_way_to(turn, trip, day, nights[day - 1], camp) else continue
      stop.changes += nights[day - 1][stop.previous].changes
    }

    stops.push(stop)
  }

  stops
}

// Whether a neighboring camp will do for the night, leaving aside the walk from the camp before.
fn suits_night(turn: Turn, trip: Trip, shift: Int, day: Size, camp: Str) -> Bool {
  proved require day < trip.camps.size and are_neighbors(turn.trail, trip.camps[day], camp)

  claim result == turn.situation().may_stop(trip, shift, day, camp)

  turn.obstacle(camp, trip.night_after(shift + day)) is none
    and (day > 0 or suits_trailhead(turn, trip.start, trip.camps[day], camp))
    and (day < trip.camps.size - 1 or suits_trailhead(turn, trip.finish, trip.camps[day], camp))
}

// Finds which of the stops on the night before is the best to walk to `camp` from.
fn best_way_to(turn: Turn, trip: Trip, day: Size, before: [Stop], camp: Str) -> Size? {
  proved require every stop in before { camp_km(turn.trail, stop.camp) == stop.km }

  claim if result is some(at) {
    at < before.size and turn.situation().may_walk(trip, day, before[at].camp, camp)
  }

  claim if result is none {
    every stop in before { not turn.situation().may_walk(trip, day, stop.camp, camp) }
  }

  (asked_from, asked_to) = (trip.camps[day - 1], trip.camps[day])
  asked =
    heading(asked_from, turn.trail.camp(asked_from).km, asked_to, turn.trail.camp(asked_to).km)
  km = turn.trail.camp(camp).km
  best_stop(
    before,
    stop => turn.can_walk(stop.km, km) and heading(stop.camp, stop.km, camp, km) == asked,
  )
}

// Whether a camp will do for the walk in or out. It has to be within the party's limit, and
// not across the trailhead from the camp that was asked for. A camp at the trailhead is on neither
// side, which is why this doesn't compare headings.
fn suits_trailhead(turn: Turn, trailhead: Str, asked_camp: Str, camp: Str) -> Bool {
  km = turn.trail.camp(camp).km
  (trailhead_km, asked_km) = (turn.trail.trailhead_km(trailhead), turn.trail.camp(asked_camp).km)
  is_across = km < trailhead_km < asked_km or asked_km < trailhead_km < km
  turn.can_walk(trailhead_km, km) and not is_across
}

// Finds the suitable stop with the fewest changes. On a tie it's the first, which is the nearest to
// the camp that was asked for.
fn best_stop(stops: [Stop], is_suitable: pure fn(Stop) -> Bool) -> Size? {
  claim if result is some(at) { at < stops.size and is_suitable(stops[at]) }
  claim if result is none {
    every stop in stops { not is_suitable(stop) }
  }

  var best: Size? = none
  for at, stop in stops {
    if best is some(other) and stops[other].changes <= stop.changes { continue }
    if is_suitable(stop) { best = at }
  }

  best
}

// Returns the best way through all of the nights, as one stop from each.
fn trace_back(nights: [List<Stop>]) -> List<Size> {
  claim result.size == nights.size
  claim every day, at in result { at < nights[day].size }
  claim every day in 1..nights.size { result[day - 1] == nights[day][result[day]].previous }

  var path = List<Size>.filled(nights.size, 0)
  var at = best_stop(nights[nights.size - 1], _ => true) else panic("every night has a stop")
  for day, stops in reverse nights {
    invariant if day < nights.size { at == nights[day][path[day]].previous }

    path[day] = at
    at = stops[at].previous
  }

  path
}

// An altered day keeps its heading, so that a party is never sent back the way that it came, or
// kept at one camp for a second night, unless it asked for that.
type Heading = up_trail | down_trail | across | layover

fn heading(from_camp: Str, from_km: Km, to_camp: Str, to_km: Km) -> Heading {
  if from_camp == to_camp { return :layover }
  if from_km < to_km { :up_trail } else if from_km > to_km { :down_trail } else { :across }
}

spec fn has_stop(stops: [Stop], camp: Str) -> Bool {
  any stop in stops { stop.camp == camp }
}

spec fn is_reached(turn: Turn, trip: Trip, shift: Int, day: Int, stop: Stop) -> Bool {
  turn.situation().may_stop(trip, shift, day, stop.camp)
    and camp_km(turn.trail, stop.camp) == stop.km
}

spec fn follows(turn: Turn, trip: Trip, day: Int, before: [Stop], stop: Stop) -> Bool {
  before.get(stop.previous) is some(previous)
    and turn.situation().may_walk(trip, day, previous.camp, stop.camp)
}

// Every night has a stop, and each can be walked to from the one that it names on the night before.
spec fn are_linked(turn: Turn, trip: Trip, shift: Int, nights: [List<Stop>]) -> Bool {
  (every day, stops in nights {
    stops.size > 0 and every stop in stops { is_reached(turn, trip, shift, day, stop) }
  })
    and every day in 1..nights.size {
      every stop in nights[day] { follows(turn, trip, day, nights[day - 1], stop) }
    }
}

// The camps that lead to stop `at` on the last of `nights`.
spec fn way_to(nights: [List<Stop>], at: Int) -> List<Text> {
  stops = nights.last() else return []
  stop = stops.get(at) else return []
  way_to(nights[..nights.size - 1], stop.previous) + [stop.camp]
}

proof fn way_gets_past(turn: Turn, trip: Trip, shift: Int, nights: [List<Stop>], at: Int) {
  require are_linked(turn, trip, shift, nights)
  require nights.size == 0 or 0 <= at < nights[nights.size - 1].size

  claim way_to(nights, at).size == nights.size
  claim turn.situation().gets_past(trip, shift, way_to(nights, at), nights.size)
  claim if nights.last() is some(stops) { way_to(nights, at)[nights.size - 1] == stops[at].camp }

  if nights.last() is some(stops) {
    way_gets_past(turn, trip, shift, nights[..nights.size - 1], stops[at].previous)
  }
}
