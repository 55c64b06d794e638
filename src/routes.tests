// Changes of camp near a trailhead that has camps on both sides of it.
import ./application { Application, CampNames, Trips }
import ../permits { Input, draw }
import ./report { report }
import ./samples { july, july_nights, party_of }
import ./trail { Camp, Trail }

// Each closure is a camp, and its first and last nights in July.
fn trail_closing(closures: [(Str, Int, Int)], has_ford: Bool = false) -> Trail {
  var trail = Trail {
    season: july_nights(1, 31),
    trailheads: Map.of_pairs([("South", 0), ("Middle", 10), ("North", 40)]),
    camps: Map.of_pairs([
      ("Alder", Camp { km: 6, capacity: 4 }),
      ("Birch", Camp { km: 13, capacity: 4 }),
      ("Cedar", Camp { km: 22, capacity: 4 }),
      ("Dipper", Camp { km: 31, capacity: 4 }),
    ]),
  }

  if has_ford { trail.camps["Ford"] = Camp { km: 10, capacity: 4 } }
  for (camp, first, last) in closures { trail.camps[camp].closures.push(july_nights(first, last)) }
  trail
}

fn trip_between(start: Str, take camps: CampNames, finish: Str) -> Trip {
  Trip { start, first_night: july(10), camps, finish, allows_neighbors: true }
}

// Draws one party that walks up to 25 km a day, and returns the report's lines about its trips.
fn trips_report(trail: Trail, take trips: Trips) -> List<Text> {
  party = Application { ..party_of("A-1", 3, trips), max_daily_km: 25 }
  printed = report(draw(Input { trail, applications: [party] }, "spring"))
  printed.lines().filter(line => line.starts_with(" ")).map(line => copy line.trim())
}

test "the walk in isn't turned around" {
  trip = trip_between("Middle", ["Birch", "Dipper"], "North")
  expect trips_report(trail_closing([("Birch", 10, 10)]), [trip]) == [
    "choice 1, from Middle",
    "2027-07-10  12 km to Cedar, in place of Birch",
    "2027-07-11  9 km to Dipper",
    "next day    9 km to North",
  ]
}

test "the walk out isn't turned around" {
  trip = trip_between("North", ["Dipper", "Birch"], "Middle")
  expect trips_report(trail_closing([("Birch", 11, 11)]), [trip]) == [
    "choice 1, from North",
    "2027-07-10  9 km to Dipper",
    "2027-07-11  9 km to Cedar, in place of Birch",
    "next day    12 km to Middle",
  ]
}

test "a one-night trip keeps the direction of both walks" {
  (start, finish) = each(("Middle", "South"), ("South", "Middle"))
  trips: Trips = [trip_between(start, ["Birch"], finish)]
  expect trips_report(trail_closing([("Birch", 10, 10)]), trips)[1]
    .ends_with("to Cedar, in place of Birch")
  expect trips_report(trail_closing([("Birch", 10, 10), ("Cedar", 10, 10)]), trips)
    == ["choice 1, defeated by 2027-07-10: Birch is closed"]
}

test "another date is tried when the only route turns a walk around" {
  trip = Trip { ..trip_between("Middle", ["Birch", "Dipper"], "North"), days_later: 1 }
  expect trips_report(trail_closing([("Birch", 10, 12), ("Cedar", 10, 10)]), [trip]) == [
    "choice 1, 1 day later, from Middle",
    "2027-07-11  12 km to Cedar, in place of Birch",
    "2027-07-12  9 km to Dipper",
    "next day    9 km to North",
  ]
}

test "the walk in defeats the first night, and the next trip is tried" {
  trips: Trips = [
    trip_between("Middle", ["Birch", "Dipper"], "North"),
    trip_between("North", ["Dipper"], "North"),
  ]
  expect trips_report(trail_closing([("Birch", 10, 10), ("Cedar", 10, 10)]), trips) == [
    "choice 1, defeated by 2027-07-10: Birch is closed",
    "choice 2, from North",
    "2027-07-10  9 km to Dipper",
    "next day    9 km to North",
  ]
}

test "the walk out defeats the last night" {
  trip = trip_between("North", ["Dipper", "Birch"], "Middle")
  expect trips_report(trail_closing([("Birch", 11, 11), ("Cedar", 11, 11)]), [trip])
    == ["choice 1, defeated by 2027-07-11: Birch is closed"]
}

test "a walk in may become 0 km" {
  trip = trip_between("Middle", ["Birch", "Dipper"], "North")
  expect trips_report(trail_closing([("Birch", 10, 10)], has_ford: true), [trip]) == [
    "choice 1, from Middle",
    "2027-07-10  0 km to Ford, in place of Birch",
    "2027-07-11  21 km to Dipper",
    "next day    9 km to North",
  ]
}

test "a walk in that was asked for as 0 km may go either way" {
  trip = trip_between("Middle", ["Ford", "Cedar"], "North")
  expect trips_report(trail_closing([("Birch", 10, 10), ("Ford", 10, 10)], has_ford: true), [trip])
    == [
      "choice 1, from Middle",
      "2027-07-10  4 km to Alder, in place of Ford",
      "2027-07-11  16 km to Cedar",
      "next day    18 km to North",
    ]
}

test "a walk out of 0 km has no direction either" {
  (asked, given) = each(("Birch", "Ford"), ("Ford", "Birch"), ("Ford", "Alder"))
  closures = ["Alder", "Birch", "Ford"].filter(camp => camp != given).map(camp => (camp, 11, 11))
  trip = trip_between("North", ["Cedar", asked], "Middle")
  expect trips_report(trail_closing(closures, has_ford: true), [trip])[2]
    .ends_with("to {given}, in place of {asked}")
}

test "a party may ask to double back" {
  trip = trip_between("Middle", ["Alder", "Cedar"], "North")
  expect trips_report(trail_closing([("Cedar", 11, 11)]), [trip]) == [
    "choice 1, from Middle",
    "2027-07-10  4 km to Alder",
    "2027-07-11  25 km to Dipper, in place of Cedar",
    "next day    9 km to North",
  ]
}
