// Counts the people who have room at each camp on each night.
import time { Date }
import ./allocation { Outcome }
import ./crews { CrewStay }
import ./rules { crew_count, crew_in, hiker_count }
import ./trail { Trail }

// A number of people who stay together.
pub type Headcount = Size where it >= 1

pub type Ledger { camps: Map<Text, Bookings> }
  claim every name, bookings in @camps {
    every stay in bookings.crews { stay.camp == name }
  }

// A crew may stay for any number of nights, so its stay is kept whole. Hikers name each of theirs.
data Bookings { crews: List<CrewStay> = [], hikers: Map<Date, Size> = Map() }

pub fn Ledger.new() -> Ledger { Ledger { camps: Map() } }

pub spec fn Ledger.people_at(self, camp: Str, night: Date) -> Int {
  bookings = @camps.get(camp) else return 0
  crew_count(bookings.crews, camp, night) + (bookings.hikers.get(night) else 0)
}

pub fn Ledger.room_at(self, trail: Trail, name: Str, night: Date) -> Int {
  claim trail.camps.get(name) is some(camp)
    and result == camp.capacity_on(night) - @people_at(name, night)

  capacity = trail.camp(name).capacity_on(night)
  bookings = @camps.get(name) else return capacity
  crews = bookings.crews.sum(stay => if stay.nights.has(night) { Int(stay.size) } else { 0 })
  capacity - crews - (bookings.hikers.get(night) else 0)
}

pub spec fn Ledger.has_room(self, trail: Trail, name: Str, night: Date, people: Int) -> Bool {
  trail.camps.get(name) is some(camp)
    and @people_at(name, night) + people <= camp.capacity_on(night)
}

pub spec fn Ledger.is_within_capacity(self, trail: Trail) -> Bool {
  every name, camp in trail.camps {
    every night: Date { @people_at(name, night) <= camp.capacity_on(night) }
  }
}

// Room is held for these crews and winners, and for nobody else.
pub spec fn Ledger.holds_only(self, crew_plans: [CrewStay], outcomes: [Outcome]) -> Bool {
  every camp: Text, night: Date {
    @people_at(camp, night)
      == crew_count(crew_plans, camp, night) + hiker_count(outcomes, camp, night)
  }
}

pub fn Ledger.reserve(edit self, trail: Trail, camp: Str, night: Date, people: Headcount) {
  proved require @has_room(trail, camp, night, people)

  claim if (old self).is_within_capacity(trail) { @is_within_capacity(trail) }
  claim every name: Text, date: Date {
    @people_at(name, date)
      == (old self).people_at(name, date) + if name == camp and date == night { people } else { 0 }
  }

  @camps.get_or_insert(camp, Bookings {}).hikers.get_or_insert(night, 0) += people
}

// Gives back what `reserve` took.
pub fn Ledger.release(edit self, camp: Str, night: Date, people: Headcount) {
  claim every name: Text, date: Date {
    @people_at(name, date)
      == (old self).people_at(name, date) - if name == camp and date == night { people } else { 0 }
  }

  @camps[camp].hikers[night] -= people
}

pub fn Ledger.reserve_stay(edit self, trail: Trail, stay: CrewStay) {
  proved require every night: Date {
    if stay.nights.has(night) { @has_room(trail, stay.camp, night, stay.size) }
  }

  claim if (old self).is_within_capacity(trail) { @is_within_capacity(trail) }
  claim every camp: Text, night: Date {
    @people_at(camp, night) == (old self).people_at(camp, night) + crew_in(stay, camp, night)
  }

  @camps.get_or_insert(stay.camp, Bookings {}).crews.push(stay)
}

// Finds the first night of the stay that has too little room for it.
pub fn Ledger.first_night_too_full(self, trail: Trail, stay: CrewStay) -> Date? {
  claim if result is some(night) {
    stay.nights.has(night) and not @has_room(trail, stay.camp, night, stay.size)
  }

  claim if result is none {
    every night: Date {
      if stay.nights.has(night) { @has_room(trail, stay.camp, night, stay.size) }
    }
  }

  nights = @nights_room_may_shrink(trail, stay.camp) + [stay.nights.first]
  too_full =
    nights.filter(night => stay.nights.has(night) and @room_at(trail, stay.camp, night) < stay.size)
  prove every night: Date {
    if too_full.is_empty() and stay.nights.has(night) {
      @has_room(trail, stay.camp, night, stay.size)
    }
  } by {
    if too_full.is_empty() and stay.nights.has(night) {
      room_lasts(self, trail, stay, nights, night)
    }
  }

  too_full.min()
}

// On any other night, the camp has at least as much room as on the night before.
fn Ledger.nights_room_may_shrink(self, trail: Trail, camp: Str) -> List<Date> {
  claim every night: Date { result.has(night) or @keeps_room(trail, camp, night) }

  unusual = trail.camp(camp).nightly_capacity.keys()
  after_unusual = unusual.filter_map(night => night.plus_days(1))
  prove every night: Date {
    if unusual.has(night_before(night)) { unusual.has(night) or after_unusual.has(night) }
  }

  capacity_changes = unusual + after_unusual
  bookings = @camps.get(camp) else return capacity_changes
  arrivals = bookings.crews.map(stay => stay.nights.first)
  prove every night: Date {
    arrivals.has(night)
      or crew_count(bookings.crews, camp, night)
        <= crew_count(bookings.crews, camp, night_before(night))
  } by {
    if not arrivals.has(night) {
      sum_le(
        bookings.crews,
        stay => crew_in(stay, camp, night),
        stay => crew_in(stay, camp, night_before(night)),
      )
    }
  }

  capacity_changes + arrivals + bookings.hikers.keys()
}

spec fn Ledger.keeps_room(self, trail: Trail, name: Str, night: Date) -> Bool {
  trail.camps.get(name) is some(camp)
    and camp.capacity_on(night) == camp.capacity_on(night_before(night))
    and @people_at(name, night) <= @people_at(name, night_before(night))
}

// The first night of the calendar is its own.
spec fn night_before(night: Date) -> Date {
  opaque

  claim result == night or time.epoch_day(result) + 1 == time.epoch_day(night)
  claim every earlier: Date {
    if earlier < night { earlier <= result < night }
  }

  time.date_of_epoch_day(time.epoch_day(night) - 1)
}

// A stay that has room on its first night, and wherever the room may shrink, has it on every night.
proof fn room_lasts(booked: Ledger, trail: Trail, stay: CrewStay, checked: [Date], night: Date) {
  require stay.nights.has(night), checked.has(stay.nights.first)
  require every date: Date {
    checked.has(date) or booked.keeps_room(trail, stay.camp, date)
  }

  require every date in checked {
    if stay.nights.has(date) { booked.has_room(trail, stay.camp, date, stay.size) }
  }

  claim booked.has_room(trail, stay.camp, night, stay.size)
  decreases time.epoch_day(night) - time.epoch_day(stay.nights.first)

  if not checked.has(night) {
    room_lasts(booked, trail, stay, checked, night_before(night))
  }
}
