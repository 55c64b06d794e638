// A small trail, and short ways to write the input for tests.
import time { Date }
import ./application { Application, CampNames, Trip, Trips }
import ./crews { CrewStay }
import ./ledger { Headcount }
import ./trail { Camp, Nights, Trail }

pub fn july(day: Int) -> Date { Date.of(2027, 7, day) else panic("July has that day") }

pub fn first_date() -> Date { Date.of(0, 1, 1) else panic("the calendar starts then") }
pub fn last_date() -> Date { Date.of(9999, 12, 31) else panic("the calendar ends then") }

pub fn july_nights(first: Int, last: Int) -> Nights {
  Nights { first: july(first), last: july(last) }
}

// Five camps for four people each, 10 km apart, which are open from July 1 to July 20.
pub fn sample_trail() -> Trail {
  Trail {
    season: july_nights(1, 20),
    trailheads: Map.of_pairs([("South", 0), ("North", 60)]),
    camps: Map.of_pairs([
      ("Alder", Camp { km: 10, capacity: 4 }),
      ("Birch", Camp { km: 20, capacity: 4 }),
      ("Cedar", Camp { km: 30, capacity: 4 }),
      ("Dune", Camp { km: 40, capacity: 4 }),
      ("Elm", Camp { km: 50, capacity: 4 }),
    ]),
  }
}

pub fn crew_at(camp: Str, size: Headcount, first: Int, last: Int) -> CrewStay {
  CrewStay { crew: "Saws", size, camp, nights: july_nights(first, last) }
}

// A trip that starts and finishes at the South trailhead.
pub fn trip_from(day: Int, take camps: CampNames) -> Trip {
  Trip { start: "South", first_night: july(day), camps, finish: "South" }
}

// A party that can walk any distance on the sample trail.
pub fn party_of(id: Str, party_size: Headcount, take trips: Trips) -> Application {
  Application { id, people: ["leader of {id}"], party_size, max_daily_km: 60, trips }
}
