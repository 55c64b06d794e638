// The terms in which claims say what a party is owed at its turn. Like those in rules.stet, they
// read only the input and the results, and not the ledger or the lists of neighbors.
import time { Date }
import ./allocation { Outcome }
import ./application { Application, Trip }
import ./crews { CrewStay }
import ./itinerary { Itinerary }
import ./planner { Defeat }
import ./rules {
  answers, are_neighbors, are_opposite, are_within, camp_km, crew_count, has_same_camps,
  hiker_count, is_open, is_within_limit, keeps_to_the_trip, meters_up, progress,
}
import ./trail { Km, Nights, Trail }
import ./turn { Obstacle }
import ./update { Update }
import ./update_rules { is_closed_by, is_past }

// A party's turn, which comes after the crews and the `earlier` outcomes. After the draw, those are
// the permits that are held.
pub spec data Situation {
  trail: Trail,
  crew_plans: List<CrewStay>,
  earlier: List<Outcome>,
  party: Application,
  updates: List<Update> = [],  // up to the one that the turn follows
}

// The party is given the first of its trips that any permitted way has room for, and is told
// what defeated each one before it.
pub spec fn Situation.is_served_by(self, outcome: Outcome) -> Bool {
  answers(@trail, @party, outcome)
    and (every at, trip in @party.trips {
      if at < outcome.defeats.size {
        @has_no_way(trip) and @is_explained_by(trip, outcome.defeats[at])
      }
    })
    and if outcome.permit is some(permit) and @party.trips.get(outcome.defeats.size) is some(trip) {
      @alters_only_if_blocked(trip, permit)
    }
}

// A trip that has room is granted as it was asked for.
pub spec fn Situation.alters_only_if_blocked(self, trip: Trip, permit: Itinerary) -> Bool {
  not @has_room_throughout(trip, 0) or permit.days_moved == 0 and has_same_camps(trip, permit)
}

pub spec fn Situation.people_at(self, camp: Str, night: Date) -> Int {
  crew_count(@crew_plans, camp, night) + hiker_count(@earlier, camp, night)
}

pub spec fn Situation.can_stay(self, name: Str, night: Date) -> Bool {
  is_open(@trail, name, night)
    and not is_past(@updates, night)
    and not is_closed_by(@updates, name, night)
    and @trail.camps.get(name) is some(camp)
    and @people_at(name, night) + @party.party_size <= camp.capacity_on(night)
}

pub spec fn Situation.has_room_throughout(self, trip: Trip, shift: Int) -> Bool {
  every day, camp in trip.camps { @can_stay(camp, trip.night_of(shift + day)) }
}

pub spec fn Situation.has_room_for(self, trip: Trip, shift: Int, nights: Int) -> Bool {
  every day, camp in trip.camps { day >= nights or @can_stay(camp, trip.night_of(shift + day)) }
}

// Nothing that the party permitted has room: not the trip as asked, other dates or other camps.
pub spec fn Situation.has_no_way(self, trip: Trip) -> Bool {
  not @has_room_throughout(trip, 0)
    and (every shift: Int {
      not (may_move(trip, @trail.season, shift) and @is_walkable(trip, shift, trip.camps))
    })
    and every shift: Int, camps: List<Text> {
      not (trip.allows_neighbors
        and may_move(trip, @trail.season, shift)
        and @is_open_route(trip, shift, camps))
    }
}

// The defeat names the first night, on the dates that were asked for, that no permitted route gets
// past. Its camp is the one that was asked for on that night, and its reason is true of that camp.
pub spec fn Situation.is_explained_by(self, trip: Trip, defeat: Defeat) -> Bool {
  opaque
  day = time.epoch_day(defeat.night) - time.epoch_day(trip.first_night)
  trip.camps.get(day) == defeat.camp
    and @has_way_past(trip, day)
    and not @has_way_past(trip, day + 1)
    and defeat.obstacle == @obstacle_at(defeat.camp, defeat.night)
}

// On the dates that were asked for, some permitted route gets past this many nights. The trip as
// asked only needs room, since the daily limit doesn't bind it.
pub spec fn Situation.has_way_past(self, trip: Trip, nights: Int) -> Bool {
  @has_room_for(trip, 0, nights)
    or trip.allows_neighbors and any camps: List<Text> { @gets_past(trip, 0, camps, nights) }
}

pub spec fn Situation.obstacle_at(self, camp: Str, night: Date) -> Obstacle {
  if is_past(@updates, night) { return :too_late }
  if night < @trail.season.first or night > @trail.season.last { return :out_of_season }
  if not is_open(@trail, camp, night) or is_closed_by(@updates, camp, night) { return :closed }
  if @can_stay(camp, night) { :out_of_reach } else { :full }
}

// The party permitted this move, and it leaves every night in the season.
pub spec fn may_move(trip: Trip, season: Nights, shift: Int) -> Bool {
  first = time.epoch_day(trip.first_night) + shift
  -trip.days_earlier <= shift <= trip.days_later
    and time.epoch_day(season.first) <= first
    and first + trip.camps.size - 1 <= time.epoch_day(season.last)
}

// Every night has room, and every day is within the party's limit.
pub spec fn Situation.is_walkable(self, trip: Trip, shift: Int, camps: [Text]) -> Bool {
  camps.size == trip.camps.size
    and (every day, camp in camps { @can_stay(camp, trip.night_of(shift + day)) })
    and is_within_limit(@trail, trip, camps, @party.max_daily_km)
}

// A route through neighboring camps that has room, and that the rules permit.
pub spec fn Situation.is_open_route(self, trip: Trip, shift: Int, camps: [Text]) -> Bool {
  opaque
  @is_walkable(trip, shift, camps) and keeps_to_the_trip(@trail, trip, camps)
}

// The same rule a night at a time: an altered trip through `camps` gets past this many nights.
pub spec fn Situation.gets_past(self, trip: Trip, shift: Int, camps: [Text], nights: Int) -> Bool {
  nights <= camps.size
    and (every day in 0..nights { @may_stop(trip, shift, day, camps[day]) })
    and every day in 1..nights { @may_walk(trip, day, camps[day - 1], camps[day]) }
}

// The walk in counts as part of the first night, and the walk out as part of the last.
pub spec fn Situation.may_stop(self, trip: Trip, shift: Int, day: Int, camp: Str) -> Bool {
  opaque
  (start, finish) = (@trail.trailheads.get(trip.start), @trail.trailheads.get(trip.finish))
  trip.camps.get(day) is some(asked)
    and are_neighbors(@trail, asked, camp)
    and @can_stay(camp, trip.night_of(shift + day))
    and (day > 0 or @is_fair_walk(trip, 0, start, camp_km(@trail, camp)))
    and (day < trip.camps.size - 1 or @is_fair_walk(trip, day + 1, camp_km(@trail, camp), finish))
}

pub spec fn Situation.may_walk(self, trip: Trip, day: Int, from_camp: Str, to_camp: Str) -> Bool {
  opaque
  (here, there) = (camp_km(@trail, from_camp), camp_km(@trail, to_camp))
  0 < day < trip.camps.size
    and @is_fair_walk(trip, day, here, there)
    and (from_camp == to_camp) == (trip.camps[day - 1] == trip.camps[day])
    and (meters_up(here, there) == 0) == (progress(@trail, trip, trip.camps, day) == 0)
}

// A walk on `day` is within the party's limit, and isn't turned around.
spec fn Situation.is_fair_walk(self, trip: Trip, day: Int, here: Km?, there: Km?) -> Bool {
  are_within(here, there, @party.max_daily_km)
    and not are_opposite(progress(@trail, trip, trip.camps, day), meters_up(here, there))
}

// A route is open just when it gets past every night.
pub proof fn open_night_by_night(situation: Situation, trip: Trip, shift: Int, camps: [Text]) {
  require camps.size == trip.camps.size

  claim if situation.is_open_route(trip, shift, camps) {
    situation.gets_past(trip, shift, camps, camps.size)
  }

  claim if situation.gets_past(trip, shift, camps, camps.size) {
    situation.is_open_route(trip, shift, camps)
  }
}

// None of the party's trips can be booked, in any way that it permitted.
pub spec fn Situation.is_stuck(self) -> Bool {
  opaque
  every trip in @party.trips { @has_no_way(trip) }
}

// The trip has a permitted way when it's moved by just this many days, which may be 0.
pub spec fn Situation.has_way_at(self, trip: Trip, shift: Int) -> Bool {
  opaque
  shift == 0 and @has_room_throughout(trip, 0)
    or may_move(trip, @trail.season, shift)
      and (@is_walkable(trip, shift, trip.camps)
        or trip.allows_neighbors and any camps: List<Text> { @is_open_route(trip, shift, camps) })
}

// A party that's stuck stays so while no night gains room for it.
pub proof fn stays_stuck(before: Situation, now: Situation) {
  require identical(before.trail, now.trail), identical(before.party, now.party)
  require before.is_stuck()
  require every camp: Text, night: Date {
    if now.can_stay(camp, night) { before.can_stay(camp, night) }
  }

  claim now.is_stuck()

  prove every trip in now.party.trips {
    every shift: Int { not now.has_way_at(trip, shift) }
  } by {
    if now.has_way_at(trip, shift) { new_way_has_new_night(before, now, trip, shift) }
  }
}

// If a trip had no way and now has one, that takes a night where the party couldn't stay before.
pub proof fn new_way_has_new_night(before: Situation, now: Situation, trip: Trip, shift: Int) {
  require identical(before.trail, now.trail), identical(before.party, now.party)
  require before.has_no_way(trip), now.has_way_at(trip, shift)

  claim any day in 0..trip.camps.size {
    any camp: Text { is_new_night(before, now, trip, shift, day, camp) }
  }

  prove -trip.days_earlier <= shift <= trip.days_later
  prove every day in 0..trip.camps.size {
    time.epoch_day(trip.night_of(shift + day)) == time.epoch_day(trip.first_night) + shift + day
  }

  if shift == 0 and now.has_room_throughout(trip, 0) or now.is_walkable(trip, shift, trip.camps) {
    // The way is through the camps that were asked for, so one of those was blocked.
    prove not before.has_room_throughout(trip, shift)
  } else {
    // It's through neighbors, and only the room along that route can have changed.
    prove every camps: List<Text> {
      if now.is_open_route(trip, shift, camps) {
        any day in 0..trip.camps.size { is_new_night(before, now, trip, shift, day, camps[day]) }
      }
    } by {
      prove not before.is_walkable(trip, shift, camps)
    }
  }
}

pub spec fn is_new_night(
  before: Situation,
  now: Situation,
  trip: Trip,
  shift: Int,
  day: Int,
  camp: Str,
) -> Bool {
  night = trip.night_of(shift + day)
  trip.camps.get(day) is some(asked)
    and (camp == asked or trip.allows_neighbors)
    and are_neighbors(now.trail, asked, camp)
    and -trip.days_earlier <= shift <= trip.days_later
    and time.epoch_day(night) == time.epoch_day(trip.first_night) + shift + day
    and now.can_stay(camp, night)
    and not before.can_stay(camp, night)
}
