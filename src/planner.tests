import ./application { Application, CampNames }
import ./crews { CrewStay, reserve_crews }
import ./itinerary { Stay }
import ./neighbors { Neighbors }
import ./restrictions { Restrictions }
import ./samples { crew_at, july, july_nights, party_of, sample_trail, trip_from }
import ./trail { Camp, Km, Trail }
import ./update { Update }

// Plans a trip for two people, around these crews and after these updates.
fn plan_for_two(
  trip: Trip,
  crews: [CrewStay] = [],
  max_daily_km: Km = 60,
  trail: Trail = sample_trail(),
  updates: [Update] = [],
) -> Plan {
  var restrictions = Restrictions.new()
  for update in updates { restrictions.record(update) }
  booked = reserve_crews(trail, crews)
  party = Application { ..party_of("a", 2, [trip]), max_daily_km }
  plan(Turn(trail, Neighbors.new(trail), booked, restrictions, party, crews, proof_only([])), trip)
}

// Returns a plan as "2: Alder Birch" for a trip from July 2, or as "full at Birch on 3".
fn Plan.summary(self) -> Text {
  match self {
    :found(walk) => "{walk.stays[0].night.day}: {walk.stays.map(stay => stay.camp).join(" ")}"
    :defeated(defeat) => "{defeat.obstacle.name} at {defeat.camp} on {defeat.night.day}"
  }
}

test "a trip with room is laid out from trailhead to trailhead" {
  trip = Trip { ..trip_from(2, ["Alder", "Cedar"]), finish: "North" }
  expect plan_for_two(trip) == :found(Itinerary {
    days_moved: 0,
    start: "South",
    stays: [
      Stay { night: july(2), camp: "Alder", km_walked: 10 },
      Stay { night: july(3), camp: "Cedar", km_walked: 20 },
    ],
    finish: "North",
    km_walked_out: 30,
  })
}

test "a party may take the last places, but not more" {
  trip = trip_from(2, ["Alder", "Birch", "Cedar"])
  expect plan_for_two(trip, [crew_at("Birch", 2, 3, 3)]).summary() == "2: Alder Birch Cedar"
  expect plan_for_two(trip, [crew_at("Birch", 3, 3, 3)]).summary() == "full at Birch on 3"
}

test "the first blocked night defeats a trip" {
  var trail = sample_trail()
  trail.camps["Birch"].closures.push(july_nights(3, 3))
  trip = trip_from(2, ["Alder", "Birch", "Cedar"])
  expect plan_for_two(trip, [crew_at("Cedar", 4, 4, 4)], trail: trail).summary()
    == "closed at Birch on 3"
}

test "every night has to be in the season" {
  expect plan_for_two(trip_from(19, ["Alder", "Birch"])).summary() == "19: Alder Birch"
  expect plan_for_two(trip_from(20, ["Alder", "Birch"])).summary() == "out_of_season at Birch on 21"
}

test "a trip as asked may be longer than the party's daily limit" {
  expect plan_for_two(trip_from(2, ["Elm"]), max_daily_km: 5).summary() == "2: Elm"
}

test "a blocked trip moves by the fewest days, and earlier on a tie" {
  trip = Trip { ..trip_from(5, ["Alder", "Birch"]), days_earlier: 2, days_later: 2 }
  expect plan_for_two(trip).summary() == "5: Alder Birch"
  expect plan_for_two(trip, [crew_at("Alder", 4, 5, 5)]).summary() == "4: Alder Birch"
  expect plan_for_two(trip, [crew_at("Alder", 4, 4, 5)]).summary() == "6: Alder Birch"
  expect plan_for_two(trip, [crew_at("Alder", 4, 3, 6)]) is :found(Itinerary { days_moved: 2, .. })
}

test "a trip moves no further than it may, and is defeated on the dates that it asked for" {
  trip = Trip { ..trip_from(5, ["Alder", "Birch"]), days_later: 1 }
  expect plan_for_two(trip, [crew_at("Birch", 4, 6, 7)]).summary() == "full at Birch on 6"
}

test "a trip may move into the season, but not out of it" {
  late = Trip { ..trip_from(22, ["Alder", "Birch"]), days_earlier: 3, days_later: 1 << 56 }
  expect plan_for_two(late).summary() == "19: Alder Birch"
  early = Trip { ..trip_from(1, ["Alder"]), days_earlier: 1 << 56 }
  expect plan_for_two(early, [crew_at("Alder", 4, 1, 1)]).summary() == "full at Alder on 1"
}

test "a trip isn't moved if a day is over the limit, even the walk in or out" {
  camps: List<Text> = each(["Birch", "Alder"], ["Alder", "Birch"])
  trip = Trip { ..trip_from(5, camps), days_later: 1 }
  crews = [crew_at(camps[0], 4, 5, 5)]
  expect plan_for_two(trip, crews, max_daily_km: 20) is :found(_)
  expect plan_for_two(trip, crews, max_daily_km: 19.999) is :defeated(_)
}

// A trip from one end of the trail to the other, from July 5, that may use neighboring camps.
fn flexible(take camps: CampNames) -> Trip {
  Trip { ..trip_from(5, camps), finish: "North", allows_neighbors: true }
}

test "a blocked camp is changed for its nearest neighbor, and the rest are kept" {
  var trail = sample_trail()
  trail.camps["Fir"] = Camp { km: 33, capacity: 4 }
  planned =
    plan_for_two(flexible(["Alder", "Cedar", "Elm"]), [crew_at("Cedar", 4, 6, 6)], trail: trail)
  expect planned.summary() == "5: Alder Fir Elm"
  expect planned is :found(walk)
    and walk.stays.map(stay => stay.in_place_of) == [none, "Cedar", none]
}

test "other dates come before other camps, and both may change" {
  trip = Trip { ..flexible(["Alder"]), days_later: 1 }
  expect plan_for_two(trip, [crew_at("Alder", 4, 5, 5)]).summary() == "6: Alder"
  expect plan_for_two(trip, [crew_at("Alder", 4, 5, 6)]).summary() == "5: Birch"
  expect plan_for_two(trip, [crew_at("Alder", 4, 5, 6), crew_at("Birch", 4, 5, 5)]).summary()
    == "6: Birch"
}

test "a camp with room is changed too, if that keeps a day within the limit" {
  trip = flexible(["Alder", "Cedar", "Elm"])
  expect plan_for_two(trip, [crew_at("Cedar", 4, 6, 6)], max_daily_km: 20).summary()
    == "5: Birch Dune Elm"
  crews = [crew_at("Cedar", 4, 6, 6), crew_at("Dune", 4, 6, 6)]
  expect plan_for_two(trip, crews, max_daily_km: 20).summary() == "5: Alder Birch Dune"
}

test "the limit covers the walks in and out" {
  crews = [crew_at("Cedar", 4, 5, 5)]
  expect plan_for_two(flexible(["Cedar"]), crews, max_daily_km: 40).summary() == "5: Birch"
  expect plan_for_two(flexible(["Cedar"]), crews, max_daily_km: 39.999).summary()
    == "full at Cedar on 5"
}

test "a party isn't sent backward, or kept at one camp for two nights" {
  crews = [crew_at("Alder", 4, 5, 5), crew_at("Cedar", 4, 6, 6)]
  expect plan_for_two(flexible(["Alder", "Birch"]), crews).summary() == "out_of_reach at Birch on 6"
}

test "a layover that was asked for moves as a whole" {
  expect plan_for_two(flexible(["Elm", "Elm"]), [crew_at("Elm", 4, 6, 6)]).summary()
    == "5: Dune Dune"
}

test "a night that a neighbor would have saved isn't blamed" {
  crews = [crew_at("Alder", 4, 5, 5), crew_at("Dune", 4, 6, 6), crew_at("Elm", 4, 6, 6)]
  expect plan_for_two(flexible(["Alder", "Elm"]), crews).summary() == "full at Elm on 6"
}

test "a long day that the party asked for isn't blamed" {
  planned = plan_for_two(flexible(["Cedar", "Elm"]), [crew_at("Elm", 4, 6, 6)], max_daily_km: 15)
  expect planned.summary() == "full at Elm on 6"
}

test "a night on or before an update's date is too late, but the trip may move past it" {
  updates = [Update { on: july(5), cancel: "b" }]
  trip = Trip { ..trip_from(5, ["Alder", "Birch"]), days_earlier: 3, allows_neighbors: true }
  expect plan_for_two(trip, updates: updates).summary() == "too_late at Alder on 5"
  expect plan_for_two(Trip { ..trip, days_later: 3 }, updates: updates).summary()
    == "6: Alder Birch"

  // A trip that has to move is altered, so the daily limit binds it.
  expect plan_for_two(Trip { ..trip, days_later: 3 }, max_daily_km: 9, updates: updates).summary()
    == "too_late at Alder on 5"
}

test "being too late is named ahead of any other reason" {
  var trail = sample_trail()
  trail.season.first = july(2)
  trail.camps["Alder"].closures.push(july_nights(2, 2))
  day = each(1, 2, 3)  // out of season, closed and full
  updates = [Update { on: july(3), cancel: "b" }]
  expect plan_for_two(trip_from(day, ["Alder"]), [crew_at("Alder", 4, 3, 3)], 60, trail, updates)
      .summary()
    == "too_late at Alder on {day}"
}
