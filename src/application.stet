// What a party asks for.
import json { Json }
import time { Date }
import unicode
import ./ledger { Headcount }
import ./problem { Problem }
import ./rules { are_valid, is_on_trail }
import ./trail { Km, Trail }

pub type CampNames = List<Text> where not it.is_empty(), "a trip needs at least one night"

pub data Trip is Json {
  start: Text,  // the trailhead where the party walks in
  first_night: Date,
  camps: CampNames,        // one for each night
  finish: Text,            // the trailhead where it walks out
  days_earlier: Size = 0,  // how far the whole trip may be moved
  days_later: Size = 0,
  allows_neighbors: Bool = false,  // whether a camp may be changed for the next one along the trail
} where first_night.plus_days(camps.size - 1) is not none, "the trip ends after the year 9999"

// Returns the night that's this many days after the first one that was asked for.
internal fn Trip.night_after(self, days: Int) -> Date {
  claim result == @night_of(days)
  claim time.epoch_day(result) == time.epoch_day(@first_night) + days

  @first_night.plus_days(days) else panic("a trip is only moved within the season")
}

internal spec fn Trip.night_of(self, days: Int) -> Date {
  time.date_of_epoch_day(time.epoch_day(@first_night) + days)
}

pub type Trips = List<Trip> where not it.is_empty(), "an application needs at least one trip"

// Whatever tells one hiker from another, such as a member number or an e-mail address.
pub type Person = Text where it.chars.any(c => is_visible(c)), "a person can't be blank"
pub type People = List<Person> where not it.is_empty(), "an application needs at least one person"

// Two names are one person if they have the same key. It ignores case, how an accent was typed,
// whether an apostrophe is curly, and what the office couldn't see: invisible characters, and the
// kind and number of spaces.
pub fn person_key(person: Str) -> Text {
  var shown = ""
  for c in person.chars {
    if is_gap(c) {
      shown.push(' ')
    } else if c is '\u{2018}' | '\u{2019}' {
      shown.push('\'')
    } else if is_visible(c) {
      shown.push_char(c)
    }
  }

  unicode.name_key(unicode.words(shown).join(" "))
}

// Unicode calls the Braille blank and the null notehead symbols, but they look like spaces.
fn is_gap(c: Char) -> Bool { c.is_space() or c is '\u{2800}' | '\u{1d159}' }

fn is_visible(c: Char) -> Bool {
  is_annotation_mark = c is '\u{fff9}'..='\u{fffb}'
  not (is_gap(c)
    or is_annotation_mark
    or unicode.is_default_ignorable(c)
    or unicode.category(c) is :control)
}

pub data Application is Json {
  id: Text,
  people: People,
  party_size: Headcount,
  earlier_losses: u16 = 0,  // draws that the party has lost, from the office's records
  max_daily_km: Km,
  trips: Trips,  // alternatives, with the favorite first
} where people.size <= party_size, "more people are listed than the party's size"

// Fails at the first application that repeats an id, or names a place that isn't on the trail.
pub fn check_applications(trail: Trail, applications: [Application]) {
  claim succeeds == are_valid(trail, applications)

  var ids = Set<Text>()
  for at, party in applications {
    invariant every id: Text {
      ids.has(id) == any earlier in applications[..at] { earlier.id == id }
    }

    if not ids.add(party.id) { fail Problem.repeated_id(party.id) }
    for trip in party.trips { check_places(trail, party.id, trip) }
  }
}

pub fn check_places(trail: Trail, id: Str, trip: Trip) {
  claim succeeds == is_on_trail(trail, trip)

  for name in [trip.start, trip.finish] {
    if not trail.trailheads.has(name) { fail Problem.unknown_trailhead(id, name) }
  }

  for name in trip.camps {
    if not trail.camps.has(name) { fail Problem.unknown_camp(id, name) }
  }
}
