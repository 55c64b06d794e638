// A trip as it will be walked, day by day.
import json { Json }
import time { Date }
import ./application { Trip }
import ./rules { camp_km, camps_of, has_every_night, is_within_limit, reads_true }
import ./trail { Km, Trail, distance }

// A day's walk, and the night that follows it.
pub data Stay is Json {
  night: Date,
  camp: Text,
  in_place_of: Text? = none,  // the camp that was asked for, if it's another
  km_walked: Km,
}

pub data Itinerary is Json {
  days_moved: Int,  // negative if the trip is earlier than was asked
  start: Text,
  stays: List<Stay>,
  finish: Text,
  km_walked_out: Km,  // on the day after the last night
}

pub fn Itinerary.has_no_day_over(self, limit: Km) -> Bool {
  @stays.all(stay => stay.km_walked <= limit) and @km_walked_out <= limit
}

// Lays out a walk between the trip's trailheads that spends one night at each of `camps`.
pub fn lay_out(trail: Trail, trip: Trip, days_moved: Int, camps: [Text]) -> Itinerary {
  proved require camps.size == trip.camps.size

  claim result.days_moved == days_moved and has_every_night(trip, result)
  claim identical(camps_of(result), camps) and reads_true(trail, trip, result)
  claim every day, stay in result.stays {
    stay.camp == camps[day] and stay.night == trip.night_of(days_moved + day)
  }

  claim every limit: Km {
    result.has_no_day_over(limit) == is_within_limit(trail, trip, camps, limit)
  }

  var stays = List<Stay>(), here = trail.trailhead_km(trip.start)
  for day, camp in camps {
    invariant stays.size == day
    invariant every at, stay in stays {
      stay.camp == camps[at]
        and stay.night == trip.night_of(days_moved + at)
        and time.epoch_day(stay.night) == time.epoch_day(trip.first_night) + days_moved + at
    }

    invariant every at, stay in stays {
      stay.in_place_of == if camps[at] == trip.camps[at] { none } else { trip.camps[at] }
    }

    invariant position(trail, trip, camps, day) == here
    invariant every at, stay in stays {
      position(trail, trip, camps, at) is some(a)
        and camp_km(trail, camps[at]) is some(b)
        and stay.km_walked.units == (a.units - b.units).abs()
    }

    there = trail.camp(camp).km
    stays.push(Stay {
      night: trip.night_after(days_moved + day),
      camp,
      in_place_of: if camp == trip.camps[day] { none } else { trip.camps[day] },
      km_walked: distance(here, there),
    })

    here = there
  }

  km_walked_out = distance(here, trail.trailhead_km(trip.finish))
  Itinerary { days_moved, start: trip.start, stays, finish: trip.finish, km_walked_out }
}

// Where the party is on the morning of `day`.
spec fn position(trail: Trail, trip: Trip, camps: [Text], day: Int) -> Km? {
  if 0 < day <= camps.size {
    camp_km(trail, camps[day - 1])
  } else {
    trail.trailheads.get(trip.start)
  }
}
