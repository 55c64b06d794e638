// The library's plainest cases. Its others are in src/tests/, or beside the module that they try.
import ./src/generators { random_input }
import ./src/samples { crew_at, party_of, sample_trail, trip_from }

fn draw_of(applications: [Application], crew_plans: [CrewStay] = []) -> Results {
  draw(Input { trail: sample_trail(), crew_plans, applications }, "spring")
}

test "a draw may have no applications" { expect draw_of([]).drawn.is_empty() }

test "crews come before hikers" {
  results = draw_of([party_of("a", 2, [trip_from(2, ["Alder"])])], [crew_at("Alder", 3, 2, 2)])
  expect results.drawn[0].permit is none
}

test "a mistake in any application stops the draw" {
  trip = trip_from(2, ["Alder"])
  good = party_of("a", 1, [trip])
  expect draw_of([good, good]) fails Problem.repeated_id("a")
  expect draw_of([
    good,
    party_of("b", 1, [trip, trip_from(2, ["Alder", "Fir"])]),
  ]) fails Problem.unknown_camp("b", "Fir")
  expect draw_of([
    party_of("b", 1, [Trip { ..trip, start: "East" }]),
  ]) fails Problem.unknown_trailhead("b", "East")
  expect draw_of([
    party_of("b", 1, [Trip { ..trip, finish: "West" }]),
  ]) fails Problem.unknown_trailhead("b", "West")
}

test "applying again changes nothing about the draw" (seed: Text, extra_losses: List<u8>) {
  trail = sample_trail()
  ann = party_of("ann", 4, [trip_from(2, ["Alder"])])
  once: List<Application> = [ann, party_of("bo", 4, [trip_from(2, ["Alder"])])]
  var again = copy once
  for at, earlier_losses in extra_losses {
    again.push(Application { ..ann, id: "ann {at}", earlier_losses })
  }

  results = draw(Input { trail, applications: again }, seed)
  expect results.drawn == draw(Input { trail, applications: once }, seed).drawn
  expect results.set_aside.size == extra_losses.size
}

// The random inputs list their camps by name, which would hide a tie that went by the listing.
test "the order that camps and crews are listed in doesn't matter" (input_seed: u32, seed: Text) {
  input = random_input(input_seed)
  camps = Map.of_pairs(input.trail.camps.map((name, camp) => (copy name, camp)).reversed())
  relisted = Input {
    ..input,
    trail: Trail { ..input.trail, camps },
    crew_plans: input.crew_plans.reversed(),
  }

  expect draw(relisted, seed) == draw(input, seed)
}
