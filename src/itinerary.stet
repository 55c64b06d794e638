// A trip as it will be walked, day by day.
import json { Json }
import time { Date }
import ./application { Trip }
import ./trail { Km, Trail, distance }

// A day's walk, and the night that follows it.
pub data Stay is Json {
  night: Date,
  camp: Text,
  in_place_of: Text? = none,  // the camp that was asked for, if it's another
  km_walked: Km,
}

pub data Itinerary is Json {
  days_moved: Int,  // negative if the trip is earlier than was asked
  start: Text,
  stays: List<Stay>,
  finish: Text,
  km_walked_out: Km,  // on the day after the last night
}

pub fn Itinerary.has_no_day_over(self, limit: Km) -> Bool {
  @stays.all(stay => stay.km_walked <= limit) and @km_walked_out <= limit
}

// Lays out a walk between the trip's trailheads that spends one night at each of `camps`.
pub fn lay_out(trail: Trail, trip: Trip, days_moved: Int, camps: [Text]) -> Itinerary {
  var stays = List<Stay>(), here = trail.trailhead_km(trip.start)
  for day, camp in camps {
    there = trail.camp(camp).km
    stays.push(Stay {
      night: trip.night_after(days_moved + day),
      camp,
      in_place_of: if camp == trip.camps[day] { none } else { trip.camps[day] },
      km_walked: distance(here, there),
    })

    here = there
  }

  km_walked_out = distance(here, trail.trailhead_km(trip.finish))
  Itinerary { days_moved, start: trip.start, stays, finish: trip.finish, km_walked_out }
}
