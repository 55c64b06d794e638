// Random inputs for tests. Each is on a small, crowded trail, and comes from its seed alone.
import random
import time { Date }
import ./application { Application, People, Trip }
import ./crews { CrewStay }
import ../permits { Input, draw }
import ./samples { crew_at, july, july_nights }
import ./trail { Camp, Km, Nights, Trail }
import ./update { Change, Closure, Update }

// Most generators add a layer to another's input for the same seed. Each layer has its own random
// numbers, or its choices would repeat those of the layer below.
type Layer = base | updates | mistakes | changes | spellings | dates

fn Layer.rng(self, seed: u32) -> random.Rng { random.new((Int(self) << 32) + seed) }

// For a test of what the inputs reach. A failure lists what was missed, or what wasn't expected.
pub fn expect_reached(seen: Set<Text>, expected: [Text]) {
  missed = expected.filter(kind => not seen.has(kind))
  unexpected = seen.keys().filter(kind => not expected.has(kind))
  expect missed == []
  expect unexpected == []
}

// An input with no updates. Its camps are unsorted, may share a position, and may lie at a
// trailhead or on either side of one. Its trips may double back or leave the season, and its people
// often apply twice. The crews always fit, and each closure reaches the season.
pub fn random_input(seed: u32) -> Input {
  var rng = Layer.base.rng(seed)
  var trail = Trail {
    season: july_nights(4, 12),
    trailheads: Map.of_pairs([
      ("South", 0),
      ("Middle", Km.units(1000 * rng.between(2, 7))),
      ("North", 9),
    ]),
    camps: Map(),
  }

  var crew_plans = List<CrewStay>()
  for number in 0..rng.between(1, 6) {
    var camp = Camp { km: Km.units(1000 * rng.below(10)), capacity: rng.between(2, 5) }
    if rng.chance(0.5) {
      camp.nightly_capacity[july(rng.between(4, 12))] = rng.between(2, 7)
    }

    day = rng.between(3, 12)
    if rng.chance(0.4) {
      camp.closures.push(july_nights(day, max(4, day + rng.below(3))))
    }

    trail.camps["camp {number}"] = camp
    for _ in 0..rng.below(3) {
      first = rng.between(3, 12)
      crew_plans.push(crew_at("camp {number}", 1, first, first + rng.below(4)))
    }
  }

  camps = trail.camps.keys()
  applications = List.filled_by(rng.below(16), number => random_party(edit rng, "{number}", camps))
  Input { trail, crew_plans, applications }
}

// A random input with updates that have no mistake, on dates from before the season to its last
// night. Late applications often list someone who is in, or was. It uses `draw` only to learn who
// may cancel, which no seed changes.
pub fn updated_input(seed: u32) -> Input {
  var input = random_input(seed), rng = Layer.updates.rng(seed), day = rng.between(1, 5)
  camps = input.trail.camps.keys()

  // More parties make a waiting list that's long enough to use the room that's given up.
  for number in 0..rng.below(30) {
    party = random_party(edit rng, "more {number}", camps)
    input.applications.push(Application { ..party, people: ["leader of {party.id}"] })
  }

  for number in 0..rng.between(1, 20) {
    if day < 12 and rng.chance(0.25) { day += 1 }
    ids = ids_that_may_cancel(input)
    on = july(day)
    input.updates.push(
      if not ids.is_empty() and rng.chance(0.45) {
        Update { on, cancel: ids[rng.below(ids.size)] }
      } else if rng.chance(0.6) {
        Update { on, application: random_party(edit rng, "late {number}", camps) }
      } else {
        first = rng.between(4, 12)
        nights = july_nights(first - rng.below(2), max(day, first + rng.below(2)))
        Update { on, closure: Closure { camp: camps[rng.below(camps.size)], nights } }
      }
    )
  }

  input
}

fn ids_that_may_cancel(input: Input) -> List<Text> {
  results = draw(input, "any") catch problem { panic("the input has no mistake, but: {problem}") }
  after = results.after_draw else return results.drawn.map(outcome => outcome.application)
  after.permits.map(outcome => outcome.application) + after.waiting
}

// A random input with updates, some of which have been altered and may now be mistakes.
pub fn misupdated_input(seed: u32) -> Input {
  var input = updated_input(seed), rng = Layer.mistakes.rng(seed)
  if rng.chance(0.1) {
    days_before = rng.between(269, 272)
    input.updates[0].on = Date.from_day_number(input.trail.season.first.day_number() - days_before)
  }

  for edit update in input.updates {
    if rng.chance(0.1) { update.on = july(rng.between(1, 14)) }
    if not rng.chance(0.2) { continue }
    id = "{["", "late "][rng.below(2)]}{rng.below(12)}"
    if update.cancel is not none { update.cancel = id }
    if edit update.application is some(party) {
      match rng.below(3) {
        0 => party.id = id
        1 => party.trips[0].camps[0] = "Fir"
        else => party.trips[party.trips.size - 1].finish = "West"
      }
    }

    if edit update.closure is some(closure) {
      day = [3, 4, 12, 13][rng.below(4)]
      if rng.chance(0.3) { closure.camp = "Fir" } else { closure.nights = july_nights(day, day) }
    }
  }

  input
}

// A random input with changes among its other updates. Many are mistakes, as are some of the
// updates after them.
pub fn changed_input(seed: u32) -> Input {
  unchanged = updated_input(seed)
  var input = Input { ..unchanged, updates: [] }, rng = Layer.changes.rng(seed)
  for at, update in unchanged.updates {
    ids = ids_that_may_cancel(Input { ..unchanged, updates: unchanged.updates[..at] }) + ["0"]
    while rng.chance(0.5) {
      party_size = rng.between(1, 3)
      people = random_people(edit rng, party_size)
      change = Change { id: ids[rng.below(ids.size)], people, party_size }
      input.updates.push(Update { on: update.on, change })
    }

    input.updates.push(update)
  }

  input
}

// The same input, with each mention of a person spelled in a way of its own.
pub fn respelled(take input: Input, seed: u32) -> Input {
  var rng = Layer.spellings.rng(seed)
  for edit party in input.applications { party.people = respell(edit rng, party.people) }
  for edit update in input.updates {
    if edit update.application is some(party) { party.people = respell(edit rng, party.people) }
    if edit update.change is some(change) { change.people = respell(edit rng, change.people) }
  }

  input
}

fn respell(edit rng: random.Rng, people: People) -> People {
  spaces = [" ", "\u{a0}", "\u{2800}", "\u{1d159}"]
  ignored = ["", "\u{200b}", "\u{fff9}", "\u{fffa}", "\u{fffb}"]
  people.map(person => {
    (space, unseen) = (spaces[rng.below(spaces.size)], ignored[rng.below(ignored.size)])
    apostrophe = ["'", "\u{2018}", "\u{2019}"][rng.below(3)]
    "{person}{space}O{apostrophe}Ne{unseen}il{space.repeat(rng.below(3))}"
  })
}

// A random input in which some dates, and sometimes the season's own, have been moved to either
// side of an end of the season or of a year. It has no other kind of mistake.
pub fn redated_input(seed: u32) -> Input {
  var input = random_input(seed), rng = Layer.dates.rng(seed)
  if rng.chance(0.2) { input.trail.season = edge_nights(edit rng) }
  for at, edit stay in input.crew_plans {
    stay.crew = "crew {at}"
    if rng.chance(0.3) { stay.nights = edge_nights(edit rng) }
  }

  for _, edit camp in input.trail.camps {
    if rng.chance(0.2) { camp.closures.push(edge_nights(edit rng)) }
    if rng.chance(0.2) {
      camp.nightly_capacity[edge_night(edit rng)] = rng.between(2, 7)
    }
  }

  input
}

fn edge_nights(edit rng: random.Rng) -> Nights {
  (one, other) = (edge_night(edit rng), edge_night(edit rng))
  Nights { first: min(one, other), last: max(one, other) }
}

fn edge_night(edit rng: random.Rng) -> Date {
  (month, day) = [(1, 1), (7, 3), (7, 4), (7, 12), (7, 13), (12, 31)][rng.below(6)]
  Date.of(rng.between(2026, 2028), month, day) else panic("every year has those days")
}

fn random_party(edit rng: random.Rng, id: Str, camps: [Text]) -> Application {
  party_size = rng.between(1, 3)
  Application {
    id,
    people: random_people(edit rng, party_size),
    party_size,
    earlier_losses: u16(rng.below(3)),
    max_daily_km: Km.units(1000 * rng.between(3, 9)),
    trips: List.filled_by(rng.between(1, 2), _ => random_trip(edit rng, camps)),
  }
}

fn random_people(edit rng: random.Rng, party_size: Int) -> People {
  List.filled_by(rng.between(1, party_size), _ => "{["p", "P"][rng.below(2)]}{rng.below(40)}")
}

fn random_trip(edit rng: random.Rng, camps: [Text]) -> Trip {
  trailheads = ["South", "Middle", "North"]
  Trip {
    start: trailheads[rng.below(trailheads.size)],
    first_night: july(rng.between(3, 11)),
    camps: List.filled_by(rng.between(1, 4), _ => camps[rng.below(camps.size)]),
    finish: trailheads[rng.below(trailheads.size)],
    days_earlier: rng.below(3),
    days_later: rng.below(3),
    allows_neighbors: rng.chance(0.7),
  }
}
