// A trip as it will be walked, day by day.
import json { Json }
import time { Date }
import ./application { Trip }
import ./trail { Km, Trail, distance }

// A day's walk, and the night that follows it.
pub data Stay is Json { night: Date, camp: Text, km_walked: Km }

pub data Itinerary is Json {
  start: Text,
  stays: List<Stay>,
  finish: Text,
  km_walked_out: Km,  // on the day after the last night
}

// Lays out a walk between the trip's trailheads that spends one night at each of `camps`.
pub fn lay_out(trail: Trail, trip: Trip, first_night: Date, camps: [Text]) -> Itinerary {
  var stays = List<Stay>(), here = trail.trailhead_km(trip.start)
  for day, camp in camps {
    there = trail.camp(camp).km
    stays.push(Stay { night: night_of(first_night, day), camp, km_walked: distance(here, there) })
    here = there
  }

  km_walked_out = distance(here, trail.trailhead_km(trip.finish))
  Itinerary { start: trip.start, stays, finish: trip.finish, km_walked_out }
}

// Returns the night that ends a trip's `day`, counting from 0.
pub fn night_of(first_night: Date, day: Int) -> Date {
  first_night.plus_days(day) else panic("a trip's nights are all on the calendar")
}
