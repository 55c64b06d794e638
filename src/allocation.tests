import ./crews { reserve_crews }
import ./samples { crew_at, july, party_of, sample_trail, trip_from }

fn outcomes_of(parties: [Application], crew_plans: [CrewStay] = []) -> List<Outcome> {
  trail = sample_trail()
  allocate(trail, crew_plans, reserve_crews(trail, crew_plans), parties).outcomes
}

fn winners(outcomes: [Outcome]) -> List<Text> {
  outcomes.filter(outcome => outcome.permit is not none).map(outcome => outcome.application)
}

test "a party that doesn't fit leaves the room to a smaller one" {
  trip = trip_from(2, ["Alder"])
  parties = [party_of("a", 2, [trip]), party_of("b", 2, [trip]), party_of("c", 1, [trip])]
  expect winners(outcomes_of(parties, [crew_at("Alder", 1, 2, 2)])) == ["a", "c"]
}

test "a defeated party holds none of its nights" {
  outcomes = outcomes_of([
    party_of("a", 4, [trip_from(3, ["Birch"])]),
    party_of("b", 4, [trip_from(2, ["Alder", "Birch"])]),
    party_of("c", 4, [trip_from(2, ["Alder"])]),
  ])
  expect winners(outcomes) == ["a", "c"]
  expect outcomes[1].defeats == [Defeat { night: july(3), camp: "Birch", obstacle: :full }]
}

test "a party gets the first alternative that fits, and no other" {
  alternatives: List<Text> = ["Alder", "Birch", "Cedar"]
  outcomes = outcomes_of([
    party_of("a", 4, [trip_from(2, ["Alder"])]),
    party_of("b", 4, alternatives.map(camp => trip_from(2, [camp]))),
    party_of("c", 4, [trip_from(2, ["Cedar"])]),
  ])
  expect winners(outcomes) == ["a", "b", "c"]
  expect outcomes[1].defeats == [Defeat { night: july(2), camp: "Alder", obstacle: :full }]
  expect outcomes[1].permit is some(permit) and permit.stays[0].camp == "Birch"
}
