import random
import ./samples { crew_at, july, july_nights, sample_trail }

test "crews that share a camp add up, night by night" {
  trail = sample_trail()
  booked = reserve_crews(trail, [crew_at("Birch", 3, 2, 3), crew_at("Birch", 1, 3, 4)])
  expect [1, 2, 3, 4, 5].map(day => booked.room_at(trail, "Birch", july(day))) == [4, 1, 0, 3, 4]
  expect booked.room_at(trail, "Alder", july(3)) == 4
}

test "crews that overfill a camp are refused, with the night" {
  expect reserve_crews(sample_trail(), [
    crew_at("Birch", 3, 2, 3),
    crew_at("Birch", 2, 3, 4),
  ]) fails Problem.crew_does_not_fit("Saws", "Birch", july(3))
}

test "a crew is bound by a lower nightly capacity" {
  var trail = sample_trail()
  trail.camps["Birch"].nightly_capacity[july(3)] = 2
  expect reserve_crews(trail, [crew_at("Birch", 3, 2, 4)]) fails Problem.crew_does_not_fit(
    "Saws",
    "Birch",
    july(3),
  )
}

test "a crew may stay at a closed camp, and after the season" {
  var trail = sample_trail()
  trail.camps["Birch"].closures.push(july_nights(19, 20))
  booked = reserve_crews(trail, [crew_at("Birch", 4, 20, 21)])
  expect [20, 21].all(day => booked.room_at(trail, "Birch", july(day)) == 0)
}

test "a crew's camp has to exist" {
  expect reserve_crews(sample_trail(), [crew_at("Fir", 1, 2, 3)]) fails Problem.unknown_crew_camp(
    "Saws",
    "Fir",
  )
}

test "a refusal names the first crew and night that don't fit" (seed: u32) {
  var rng = random.new(seed), trail = sample_trail()
  camps = ["Alder", "Birch"]
  for _ in 0..rng.below(8) {
    trail.camps[camps[rng.below(2)]].nightly_capacity[july(rng.between(1, 9))] = rng.below(9)
  }

  plans = List.filled_by(rng.below(6), number => {
    first = rng.between(1, 6)
    stay = crew_at(camps[rng.below(2)], rng.between(1, 5), first, first + rng.below(4))
    CrewStay { ..stay, crew: "crew {number}" }
  })

  var people = Map<(Text, Date), Int>()
  for stay in plans {
    for night in stay.nights.first.through(stay.nights.last) {
      people.get_or_insert((stay.camp, night), 0) += stay.size
      if people[(stay.camp, night)] > (trail.camps[stay.camp].nightly_capacity.get(night) else 4) {
        expected = Problem.crew_does_not_fit(stay.crew, stay.camp, night)
        expect reserve_crews(trail, plans) fails problem and problem == expected
        return
      }
    }
  }

  expect reserve_crews(trail, plans) succeeds
}
