import ./samples { party_of, trip_from }

fn entrant(id: Str, earlier_losses: u16) -> Application {
  Application { ..party_of(id, 1, [trip_from(2, ["Alder"])]), earlier_losses }
}

fn ids_in_order(parties: [Application], seed: Str) -> List<Text> {
  draw_order(parties, seed).map(party => party.id)
}

// The expected order was worked out with another implementation of SHA-256.
test "a seed gives the published order, however the applications are listed" {
  parties = [entrant("a", 0), entrant("b", 0), entrant("c", 3), entrant("d", 0), entrant("e", 1)]
  expect ids_in_order(parties, "spring") == ["c", "e", "d", "a", "b"]
  expect ids_in_order(parties.reversed(), "spring") == ids_in_order(parties, "spring")
}

test "the chance of going first is a party's share of the tickets" {
  parties = [entrant("a", 0), entrant("b", 1), entrant("c", 2)]
  var firsts = Map<Text, Int>()
  for seed in 0..6000 { firsts.increment(ids_in_order(parties, "{seed}")[0]) }

  // The margin is about three standard deviations.
  for (id, expected) in [("a", 1000), ("b", 2000), ("c", 3000)] {
    expect (firsts[id] - expected).abs() < 110
  }
}

test "one more loss never moves a party down the order" (seed: Text, mine: u8, others: List<u8>) {
  var rivals = List<Application>()
  for at, losses in others { rivals.push(entrant("rival {at}", losses)) }
  before = try ids_in_order(rivals + [entrant("me", mine)], seed).find("me")
  after = try ids_in_order(rivals + [entrant("me", u16(mine) + 1)], seed).find("me")
  expect after <= before
}
