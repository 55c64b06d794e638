// Refuses dates that can't be meant for this season, such as those left over from last year's file.
// Such a line would hold no room, and the room that it was meant to hold would be given away.
import ./crews { CrewStay }
import ./ledger { Ledger }
import ./problem { Problem }
import ./rules { dates_suit_season, share_a_night, share_a_year }
import ./trail { Nights, Trail }
import ./update { Update }

// `booked` holds the crews of `plans`, and nobody else.
pub fn check_dates(trail: Trail, plans: [CrewStay], booked: Ledger) {
  proved require booked.holds_only(plans, [])

  claim succeeds == dates_suit_season(trail, plans)

  // Crews come first, since a crew's wrong year also leaves a capacity that was set for it unused.
  for stay in plans {
    if not have_a_year_in_common(stay.nights, trail.season) {
      fail Problem.crew_in_wrong_year(stay.crew, stay.nights.first)
    }
  }

  for name, camp in trail.camps {
    for closure in camp.closures { check_closure(trail, name, closure) }
    for night, capacity in camp.nightly_capacity {
      if not trail.season.has(night) and booked.room_at(trail, name, night) == capacity {
        fail Problem.capacity_out_of_season(name, night)
      }
    }
  }
}

// How many days before the season's first night an update may be dated.
pub const max_days_before_season = 270

// An update's date decides who is on the trail, and which nights a closure still reaches.
pub fn check_update_date(trail: Trail, update: Update) {
  on = update.on
  if trail.season.first.day_number() - on.day_number() > max_days_before_season {
    fail Problem.date_long_before_season(on)
  }

  if on > trail.season.last { fail Problem.date_after_season(on) }
  if update.closure is some(closure) and on > closure.nights.last {
    fail Problem.date_after_closure(on, closure.camp, closure.nights)
  }
}

pub fn check_closure(trail: Trail, camp: Str, nights: Nights) {
  claim succeeds == share_a_night(nights, trail.season)

  if not overlap(nights, trail.season) { fail Problem.closure_out_of_season(camp, nights.first) }
}

fn overlap(a: Nights, b: Nights) -> Bool {
  claim result == share_a_night(a, b)

  max(a.first, b.first) <= min(a.last, b.last)
}

fn have_a_year_in_common(a: Nights, b: Nights) -> Bool {
  claim result == share_a_year(a, b)

  max(a.first.year, b.first.year) <= min(a.last.year, b.last.year)
}
