import ./application { Trip }
import ./problem { Problem }
import ./samples { crew_at, party_of, sample_trail, trip_from }

fn draw_of(applications: [Application], crew_plans: [CrewStay] = []) -> Results {
  draw(Input { trail: sample_trail(), crew_plans, applications }, "spring")
}

test "a draw may have no applications" { expect draw_of([]).drawn.is_empty() }

test "crews come before hikers" {
  results = draw_of([party_of("a", 2, [trip_from(2, ["Alder"])])], [crew_at("Alder", 3, 2, 2)])
  expect results.drawn[0].permit is none
}

test "a mistake in any application stops the draw" {
  trip = trip_from(2, ["Alder"])
  good = party_of("a", 1, [trip])
  expect draw_of([good, good]) fails Problem.repeated_id("a")
  expect draw_of([
    good,
    party_of("b", 1, [trip, trip_from(2, ["Alder", "Fir"])]),
  ]) fails Problem.unknown_camp("b", "Fir")
  expect draw_of([
    party_of("b", 1, [Trip { ..trip, start: "East" }]),
  ]) fails Problem.unknown_trailhead("b", "East")
  expect draw_of([
    party_of("b", 1, [Trip { ..trip, finish: "West" }]),
  ]) fails Problem.unknown_trailhead("b", "West")
}
