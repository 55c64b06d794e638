// The terms in which the draw's claims are stated. They read only the input and the results, and
// are kept apart from the code that they judge.
import time { Date }
import ./allocation { Outcome }
import ./application { Application, Trip, person_key }
import ./crews { CrewStay }
import ./itinerary { Itinerary, Stay }
import ./trail { Km, Nights, Trail }

// No two applications have the same id, and every place that they name is on the trail.
pub spec fn are_valid(trail: Trail, applications: [Application]) -> Bool {
  applications.all_distinct(party => party.id) and every party in applications {
    every trip in party.trips { is_on_trail(trail, trip) }
  }
}

pub spec fn is_on_trail(trail: Trail, trip: Trip) -> Bool {
  trail.trailheads.has(trip.start)
    and trail.trailheads.has(trip.finish)
    and every camp in trip.camps { trail.camps.has(camp) }
}

// Every crew's camp is on the trail, and the crews alone overfill none.
pub spec fn crews_fit(trail: Trail, plans: [CrewStay]) -> Bool {
  (every stay in plans { trail.camps.has(stay.camp) }) and every name, camp in trail.camps {
    every night: Date { crew_count(plans, name, night) <= camp.capacity_on(night) }
  }
}

// No camp exceeds its capacity on any night, counting the permits and every planned crew in full.
pub spec fn everyone_fits(trail: Trail, plans: [CrewStay], outcomes: [Outcome]) -> Bool {
  every name, camp in trail.camps {
    every night: Date {
      crew_count(plans, name, night) + hiker_count(outcomes, name, night) <= camp.capacity_on(night)
    }
  }
}

// Each closure shares a night with the season. Each nightly capacity is for a night of the season,
// or one when a crew is at that camp. Each crew line has a night in a year that the season touches.
pub spec fn dates_suit_season(trail: Trail, plans: [CrewStay]) -> Bool {
  (every _, camp in trail.camps {
    every closure in camp.closures { share_a_night(closure, trail.season) }
  })
    and (every name, camp in trail.camps {
      every night, _ in camp.nightly_capacity {
        trail.season.first <= night <= trail.season.last or crew_count(plans, name, night) > 0
      }
    })
    and every stay in plans { share_a_year(stay.nights, trail.season) }
}

pub spec fn share_a_night(a: Nights, b: Nights) -> Bool {
  any night: Date { a.first <= night <= a.last and b.first <= night <= b.last }
}

pub spec fn share_a_year(a: Nights, b: Nights) -> Bool {
  any year in a.first.year..=a.last.year { b.first.year <= year <= b.last.year }
}

pub spec fn crew_count(plans: [CrewStay], camp: Str, night: Date) -> Int {
  plans.sum(stay => crew_in(stay, camp, night))
}

pub spec fn crew_in(stay: CrewStay, camp: Str, night: Date) -> Int {
  if stay.camp == camp and stay.nights.first <= night <= stay.nights.last { stay.size } else { 0 }
}

pub spec fn hiker_count(outcomes: [Outcome], camp: Str, night: Date) -> Int {
  outcomes.sum(outcome => hikers_in(outcome, camp, night))
}

pub spec fn hikers_in(outcome: Outcome, camp: Str, night: Date) -> Int {
  if outcome.permit is some(permit) and stays_at(permit.stays, camp, night) {
    outcome.party_size
  } else {
    0
  }
}

pub spec fn stays_at(stays: [Stay], camp: Str, night: Date) -> Bool {
  any stay in stays { stay.camp == camp and stay.night == night }
}

// The outcome is this party's. It has a defeat for each trip up to the one that's granted, or for
// all of them.
pub spec fn answers(trail: Trail, party: Application, outcome: Outcome) -> Bool {
  outcome.application == party.id
    and outcome.people == party.people
    and outcome.party_size == party.party_size
    and if outcome.permit is some(permit) {
      party.trips.get(outcome.defeats.size) is some(trip)
        and is_fair_permit(trail, party, trip, permit)
    } else {
      outcome.defeats.size == party.trips.size
    }
}

pub spec fn is_fair_permit(
  trail: Trail,
  party: Application,
  trip: Trip,
  permit: Itinerary,
) -> Bool {
  has_every_night(trip, permit)
    and reads_true(trail, trip, permit)
    and (every stay in permit.stays { is_open(trail, stay.camp, stay.night) })
    and -trip.days_earlier <= permit.days_moved <= trip.days_later
    and (trip.allows_neighbors or has_same_camps(trip, permit))
    and (permit.days_moved == 0 and has_same_camps(trip, permit)
      or is_within_limit(trail, trip, camps_of(permit), party.max_daily_km))
    and keeps_to_the_trip(trail, trip, camps_of(permit))
}

pub spec fn camps_of(permit: Itinerary) -> List<Text> { permit.stays.map(stay => stay.camp) }

pub spec fn has_every_night(trip: Trip, permit: Itinerary) -> Bool {
  permit.start == trip.start
    and permit.finish == trip.finish
    and permit.stays.size == trip.camps.size
    and every day, stay in permit.stays {
      time.epoch_day(stay.night) == time.epoch_day(trip.first_night) + permit.days_moved + day
    }
}

// The permit shows each day's real distance, and names the camp that was asked for on just the
// nights that have another.
pub spec fn reads_true(trail: Trail, trip: Trip, permit: Itinerary) -> Bool {
  opaque
  camps = camps_of(permit)
  permit.km_walked_out.units == progress(trail, trip, camps, camps.size).abs()
    and every day, stay in permit.stays {
      stay.km_walked.units == progress(trail, trip, camps, day).abs()
        and trip.camps.get(day) is some(asked)
        and if stay.camp == asked { stay.in_place_of is none } else { stay.in_place_of == asked }
    }
}

pub spec fn has_same_camps(trip: Trip, permit: Itinerary) -> Bool {
  every day, stay in permit.stays { day < trip.camps.size and stay.camp == trip.camps[day] }
}

// Distances are taken from the trail, and not from what the permit says that they are.
pub spec fn is_within_limit(trail: Trail, trip: Trip, camps: [Text], limit: Km) -> Bool {
  opaque
  camps.size > 0
    and are_within(trail.trailheads.get(trip.start), camp_km(trail, camps[0]), limit)
    and (every day in 1..camps.size {
      are_within(camp_km(trail, camps[day - 1]), camp_km(trail, camps[day]), limit)
    })
    and are_within(camp_km(trail, camps[camps.size - 1]), trail.trailheads.get(trip.finish), limit)
}

pub spec fn are_within(here: Km?, there: Km?, limit: Km) -> Bool {
  here is some(a) and there is some(b) and -limit.units <= a.units - b.units <= limit.units
}

// Each camp is the one that was asked for, or a neighbor of it. No day is turned around, and no
// layover or other day of 0 km between camps is made or broken.
pub spec fn keeps_to_the_trip(trail: Trail, trip: Trip, camps: [Text]) -> Bool {
  opaque
  camps.size == trip.camps.size
    and (every day, camp in camps { are_neighbors(trail, trip.camps[day], camp) })
    and turns_no_day_around(trail, trip, camps)
    and every day in 1..camps.size {
      (camps[day - 1] == camps[day]) == (trip.camps[day - 1] == trip.camps[day])
        and (progress(trail, trip, camps, day) == 0)
          == (progress(trail, trip, trip.camps, day) == 0)
    }
}

// No day's walk, from the walk in to the walk out, goes the opposite way from the one asked for.
pub spec fn turns_no_day_around(trail: Trail, trip: Trip, camps: [Text]) -> Bool {
  every day in 0..=camps.size {
    not are_opposite(progress(trail, trip, trip.camps, day), progress(trail, trip, camps, day))
  }
}

pub spec fn are_opposite(a: Int, b: Int) -> Bool { a < 0 < b or b < 0 < a }

// The meters that `day` takes a party up the trail, which are negative if it goes down.
pub spec fn progress(trail: Trail, trip: Trip, camps: [Text], day: Int) -> Int {
  morning = if camps.get(day - 1) is some(camp) {
    camp_km(trail, camp)
  } else {
    trail.trailheads.get(trip.start)
  }

  evening = if camps.get(day) is some(camp) {
    camp_km(trail, camp)
  } else {
    trail.trailheads.get(trip.finish)
  }

  meters_up(morning, evening)
}

pub spec fn meters_up(here: Km?, there: Km?) -> Int {
  if here is some(a) and there is some(b) { b.units - a.units } else { 0 }
}

pub spec fn camp_km(trail: Trail, name: Str) -> Km? {
  if trail.camps.get(name) is some(camp) { camp.km } else { none }
}

// Both camps are on the trail, and no camp lies between them. A camp is its own neighbor.
pub spec fn are_neighbors(trail: Trail, one: Str, other: Str) -> Bool {
  camp_km(trail, one) is some(a)
    and camp_km(trail, other) is some(b)
    and every _, camp in trail.camps { not is_between(a, camp.km, b) }
}

pub spec fn is_between(a: Km, middle: Km, b: Km) -> Bool { a < middle < b or b < middle < a }

pub spec fn is_open(trail: Trail, name: Str, night: Date) -> Bool {
  trail.season.first <= night <= trail.season.last
    and trail.camps.get(name) is some(camp)
    and not any closure in camp.closures { closure.first <= night <= closure.last }
}

pub spec fn share_a_person(some_people: [Text], others: [Text]) -> Bool {
  any person in some_people {
    any other in others { person_key(person) == person_key(other) }
  }
}
