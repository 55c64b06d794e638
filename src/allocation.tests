import ./samples { crew_at, july, party_of, sample_trail, trip_from }

fn winners(outcomes: [Outcome]) -> List<Text> {
  outcomes.filter(outcome => outcome.permit is not none).map(outcome => outcome.application)
}

test "a party that doesn't fit leaves the room to a smaller one" {
  trail = sample_trail()
  trip = trip_from(2, ["Alder"])
  parties = [party_of("a", 2, [trip]), party_of("b", 2, [trip]), party_of("c", 1, [trip])]
  expect winners(allocate(trail, [crew_at("Alder", 1, 2, 2)], parties).outcomes) == ["a", "c"]
}

test "a defeated party holds none of its nights" {
  outcomes = allocate(
    sample_trail(),
    [],
    [
      party_of("a", 4, [trip_from(3, ["Birch"])]),
      party_of("b", 4, [trip_from(2, ["Alder", "Birch"])]),
      party_of("c", 4, [trip_from(2, ["Alder"])]),
    ],
  ).outcomes
  expect winners(outcomes) == ["a", "c"]
  expect outcomes[1].defeats == [Defeat { night: july(3), camp: "Birch", obstacle: :full }]
}

test "a party gets the first alternative that fits, and no other" {
  alternatives: List<Text> = ["Alder", "Birch", "Cedar"]
  outcomes = allocate(
    sample_trail(),
    [],
    [
      party_of("a", 4, [trip_from(2, ["Alder"])]),
      party_of("b", 4, alternatives.map(camp => trip_from(2, [camp]))),
      party_of("c", 4, [trip_from(2, ["Cedar"])]),
    ],
  ).outcomes
  expect winners(outcomes) == ["a", "b", "c"]
  expect outcomes[1].defeats == [Defeat { night: july(2), camp: "Alder", obstacle: :full }]
  expect outcomes[1].permit is some(permit) and permit.stays[0].camp == "Birch"
}
