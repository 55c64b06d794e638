// The library at the ends of the calendar, and with the largest numbers.
import ../../permits { Application, Camp, Input, Km, Nights, Trail, Trip, Update, draw }
import ../samples { first_date, july, last_date, party_of, sample_trail, trip_from }

test "the ends of the calendar and the largest numbers are drawn like any others" {
  (night, inward) = each((first_date(), 1), (last_date(), -1))
  next = try night.plus_days(inward)
  far = Km.units(Int.max_value())
  trail = Trail {
    season: Nights { first: min(night, next), last: max(night, next) },
    trailheads: Map.of_pairs([("South", 0)]),
    camps: Map.of_pairs([("Far", Camp { km: far, capacity: 1 << 56 })]),
  }

  trip = Trip {
    ..trip_from(1, ["Far"]),
    first_night: night,
    days_earlier: 1 << 56,
    days_later: 1 << 56,
    allows_neighbors: true,
  }

  applications =
    ["a", "b", "c"].map(id => Application { ..party_of(id, 1 << 56, [trip]), max_daily_km: far })
  drawn = draw(Input { trail, applications }, "spring").drawn
  expect drawn.map(outcome => outcome.permit?.days_moved) == [0, inward, none]
  expect drawn[2].defeats[0].night == night
}

test "room that's given up at an end of the calendar goes to a party that fits there" {
  (first, last) = (first_date(), last_date())
  (night, outward) = each((try first.plus_days(1), -1), (last, 1))
  inner = try night.plus_days(-outward)
  trail = Trail {
    ..sample_trail(),
    season: Nights { first: min(night, inner), last: max(night, inner) },
  }

  trip = Trip {
    ..trip_from(1, ["Alder"]),
    first_night: night,
    days_earlier: 1 << 56,
    days_later: 1 << 56,
  }

  too_long = Trip { ..trip, first_night: july(1), camps: ["Alder", "Alder", "Alder"] }
  on = try trail.season.first.plus_days(-1)
  late = [("b", trip), ("long", too_long), ("c", trip)].map(((id, wanted)) => Update {
    on,
    application: party_of(id, 4, [wanted]),
  })

  updates = late + [Update { on, cancel: "a" }]
  results = draw(Input { trail, applications: [party_of("a", 4, [trip])], updates }, "spring")
  after = try results.after_draw
  expect after.permits.map(outcome => outcome.permit?.stays[0].night) == [inner, night]
  expect after.waiting == ["long"]
}
