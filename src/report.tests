// The report is past the end of the claims, so each of its phrases is tried here.
import ./itinerary { Stay }
import ./planner { Defeat }
import ./samples { july }

fn outcome_of(id: Str, take defeats: List<Defeat>, take permit: Itinerary?) -> Outcome {
  Outcome { application: id, people: ["ann"], party_size: 2, defeats, permit }
}

fn permit_moved(days_moved: Int) -> Itinerary {
  Itinerary {
    days_moved,
    start: "South",
    stays: [
      Stay { night: july(5), camp: "Alder", km_walked: 10.001 },
      Stay { night: july(6), camp: "Birch", in_place_of: "Cedar", km_walked: 0 },
    ],
    finish: "North",
    km_walked_out: 100,
  }
}

test "a report gives every reason, distance to the meter, change and notice" {
  defeats = Obstacle.all.map(obstacle => Defeat { night: july(3), camp: "Elm", obstacle })
  results = Results {
    drawn: [outcome_of("a", defeats, none), outcome_of("b", [], permit_moved(-2))],
    set_aside: [
      SetAside { application: "c", person: "ann", entered_on: "a" },
      SetAside { application: "d", person: "bo", entered_on: "b" },
    ],
  }

  expect report(results).lines() == [
    "1. a, party of 2: unsuccessful",
    "  choice 1, defeated by 2027-07-03: Elm is out of season",
    "  choice 2, defeated by 2027-07-03: Elm is closed",
    "  choice 3, defeated by 2027-07-03: Elm has too little room",
    "  choice 4, defeated by 2027-07-03: Elm has room, but no permitted route leads through it",
    "  choice 5, defeated by 2027-07-03: Elm can no longer be booked",
    "2. b, party of 2: granted",
    "  choice 1, 2 days earlier, from South",
    "    2027-07-05  10.001 km to Alder",
    "    2027-07-06  0 km to Birch, in place of Cedar",
    "    next day    100 km to North",
    "c: set aside, as ann entered on a",
    "d: set aside, as bo entered on b",
    "1 granted, 1 unsuccessful, 2 set aside",
  ]
}

test "a permit's choice is the one after all of the defeats" {
  defeat = Defeat { night: july(3), camp: "Elm", obstacle: :full }
  outcome = outcome_of("a", List.filled(3, defeat), permit_moved(0))
  expect report(Results { drawn: [outcome], set_aside: [] }).lines()[4] == "  choice 4, from South"
}

test "a name can't move the cursor, or turn a line around" {
  control = each('\r', '\u{8}', '\u{1b}', '\u{85}', '\u{2028}', '\u{202e}')
  notice = SetAside { application: "b", person: "an{control}n", entered_on: "a" }
  expect report(Results { drawn: [], set_aside: [notice] }).lines()[0]
    == "b: set aside, as an\u{fffd}n entered on a"
}

test move_note {
  -1 => ", 1 day earlier"
  0  => ""
  3  => ", 3 days later"
}
