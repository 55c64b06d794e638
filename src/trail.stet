// The trail: where its camps and trailheads are, and what each camp offers on a night.
import json { Json }
import time { Date }

// A distance, or a position along the trail, to the meter.
pub type Km = Decimal(3) where it >= 0

// A run of nights, including both ends. A night has the date of its evening.
pub data Nights is Json { first: Date, last: Date }
  where first <= last, "the first night is after the last"

pub fn Nights.has(self, night: Date) -> Bool { @first <= night <= @last }

pub data Camp is Json {
  km: Km,
  capacity: Size,                             // people, on a usual night
  nightly_capacity: Map<Date, Size> = Map(),  // the nights that differ
  closures: List<Nights> = [],                // when hikers may not stay
}

pub fn Camp.capacity_on(self, night: Date) -> Size {
  claim if @nightly_capacity.has(night) { result == @nightly_capacity[night] }
  claim if not @nightly_capacity.has(night) { result == @capacity }

  @nightly_capacity.get(night) else @capacity
}

pub fn Camp.is_closed(self, night: Date) -> Bool {
  claim result == any closure in @closures { closure.first <= night <= closure.last }

  @closures.any(closure => closure.has(night))
}

// Camps and trailheads are known by their names.
pub data Trail is Json {
  season: Nights,  // when hikers may camp
  trailheads: Map<Text, Km>,
  camps: Map<Text, Camp>,
}

// The draw checks every name in its input before it looks one up.
internal fn Trail.camp(self, name: Str) -> read Camp {
  from self

  @camps.get(name) else panic("the camp's name has been checked")
}

internal fn Trail.trailhead_km(self, name: Str) -> Km {
  @trailheads.get(name) else panic("the trailhead's name has been checked")
}

pub fn distance(a: Km, b: Km) -> Km {
  if a < b { b - a } else { a - b }
}
