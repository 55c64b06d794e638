// Counts the people who have room at each camp on each night.
import time { Date }
import ./allocation { Outcome }
import ./crews { CrewStay }
import ./rules { crew_count, hiker_count }
import ./trail { Trail }

// A number of people who stay together.
pub type Headcount = Size where it >= 1

// Most camps are empty on most nights of the calendar, so only the others have an entry.
pub type Ledger { people: Map<Text, Map<Date, Size>> }

pub fn Ledger.new() -> Ledger { Ledger { people: Map() } }

pub fn Ledger.people_at(self, camp: Str, night: Date) -> Size {
  nights = @people.get(camp) else return 0
  nights.get(night) else 0
}

pub fn Ledger.room_at(self, trail: Trail, camp: Str, night: Date) -> Int {
  trail.camp(camp).capacity_on(night) - @people_at(camp, night)
}

pub spec fn Ledger.has_room(self, trail: Trail, name: Str, night: Date, people: Int) -> Bool {
  trail.camps.get(name) is some(camp)
    and @people_at(name, night) + people <= camp.capacity_on(night)
}

pub spec fn Ledger.is_within_capacity(self, trail: Trail) -> Bool {
  every name, camp in trail.camps {
    every night: Date { @people_at(name, night) <= camp.capacity_on(night) }
  }
}

// Room is held for these crews and winners, and for nobody else.
pub spec fn Ledger.holds_only(self, crew_plans: [CrewStay], outcomes: [Outcome]) -> Bool {
  every camp: Text, night: Date {
    @people_at(camp, night)
      == crew_count(crew_plans, camp, night) + hiker_count(outcomes, camp, night)
  }
}

pub fn Ledger.reserve(edit self, trail: Trail, camp: Str, night: Date, people: Headcount) {
  proved require @has_room(trail, camp, night, people)

  claim if (old self).is_within_capacity(trail) { @is_within_capacity(trail) }
  claim every name: Text, date: Date {
    @people_at(name, date)
      == (old self).people_at(name, date) + if name == camp and date == night { people } else { 0 }
  }

  @people.get_or_insert(camp, Map()).get_or_insert(night, 0) += people
}
