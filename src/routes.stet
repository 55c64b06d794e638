// Searches for a way around blocked camps, through their neighbors.
//
// A change of camp alters two days' walks, so it may force a change on the night before or after.
// The search therefore goes night by night, and keeps the best way to each camp that it can reach.
import ./application { Trip }
import ./trail { Km, Trail }
import ./turn { Turn }

pub type Route =
  | through(camps: List<Text>)
  | stuck(day: Size)  // the first day that no route can finish, counting from 0

// A camp that can be reached on some night, and the best way there.
data Stop {
  camp: Str,
  km: Km,
  changes: Int,    // the nights so far that aren't at the camp that was asked for
  previous: Size,  // which of the stops on the night before it's reached from
}

// Finds the route that changes the fewest camps, with the trip moved by `shift` days.
pub fn find_route(turn: Turn, trip: Trip, shift: Int) -> Route {
  var nights = List<List<Stop>>()
  for day in 0..trip.camps.size {
    stops = reachable_stops(turn, trip, shift, nights)
    if stops.is_empty() { return :stuck(day) }
    nights.push(stops)
  }

  :through(trace_back(nights))
}

// Lists the stops for the night that follows `nights`.
fn reachable_stops(turn: Turn, trip: Trip, shift: Int, nights: [List<Stop>]) -> List<Stop> {
  from turn

  day = nights.size
  night = trip.night_after(shift + day)
  var stops = List<Stop>()
  for camp in turn.neighbors.choices_for(trip.camps[day]) {
    if turn.obstacle(camp, night) is not none { continue }
    km = turn.trail.camp(camp).km
    if day == trip.camps.size - 1 and not turn.can_walk(km, turn.trail.trailhead_km(trip.finish)) {
      continue
    }

    changes = Int(camp != trip.camps[day])
    if day == 0 {
      if not turn.can_walk(turn.trail.trailhead_km(trip.start), km) { continue }
      stops.push(Stop { camp, km, changes, previous: 0 })
    } else {
      asked = heading(turn.trail, trip.camps[day - 1], trip.camps[day])
      before = nights[day - 1]
      previous = best_stop(
        before,
        stop => turn.can_walk(stop.km, km) and heading(turn.trail, stop.camp, camp) == asked,
      ) else continue
      stops.push(Stop { camp, km, changes: before[previous].changes + changes, previous })
    }
  }

  stops
}

// Finds the suitable stop with the fewest changes. On a tie it's the first, which is the nearest to
// the camp that was asked for.
fn best_stop(stops: [Stop], is_suitable: fn(Stop) -> Bool) -> Size? {
  var best: Size? = none
  for at, stop in stops {
    if best is some(other) and stops[other].changes <= stop.changes { continue }
    if is_suitable(stop) { best = at }
  }

  best
}

fn trace_back(nights: [List<Stop>]) -> List<Text> {
  var camps = List<Text>.filled(nights.size, "")
  var at = best_stop(nights[nights.size - 1], _ => true) else panic("every night has a stop")
  for day, stops in reverse nights {
    camps[day] = stops[at].camp
    at = stops[at].previous
  }

  camps
}

// An altered day keeps its heading, so that a party is never sent back the way that it came, or
// kept at one camp for a second night, unless it asked for that.
type Heading = up_trail | down_trail | across | layover

fn heading(trail: Trail, from_camp: Str, to_camp: Str) -> Heading {
  if from_camp == to_camp { return :layover }
  (from_km, to_km) = (trail.camp(from_camp).km, trail.camp(to_camp).km)
  if from_km < to_km { :up_trail } else if from_km > to_km { :down_trail } else { :across }
}
