import ./application { People, Trip }
import ../permits { Input, Problem, draw }
import ./samples { crew_at, july, july_nights, party_of, sample_trail, trip_from }
import ./update { Closure, Effect }

// With the seed "spring", these are drawn in the order B, C, A, D, E.
fn after(applications: [Application], updates: [Update]) -> AfterDraw {
  draw(Input { trail: sample_trail(), applications, updates }, "spring").after_draw
    else panic("there are updates")
}

fn at_alder(id: Str, party_size: u8 = 4, day: Int = 10) -> Application {
  party_of(id, party_size, [trip_from(day, ["Alder"])])
}

fn cancel(day: Int, id: Str) -> Update { Update { on: july(day), cancel: id } }

fn late(day: Int, party: Application) -> Update { Update { on: july(day), application: party } }

fn close(day: Int, camp: Str, first: Int, last: Int) -> Update {
  Update { on: july(day), closure: Closure { camp, nights: july_nights(first, last) } }
}

fn change(day: Int, id: Str, party_size: Int, take people: People) -> Update {
  Update { on: july(day), change: Change { id, people, party_size } }
}

fn resize(day: Int, id: Str, party_size: Int) -> Update {
  change(day, id, party_size, ["leader of {id}"])
}

fn ids(outcomes: [Outcome]) -> List<Text> { outcomes.map(outcome => outcome.application) }

test "without updates, nothing comes after the draw" {
  expect draw(Input { trail: sample_trail(), applications: [at_alder("A")] }, "spring").after_draw
    is none
}

test "cancelled room goes to the first party that it fits, and the others keep their places" {
  parties = [at_alder("A"), at_alder("B", 2), at_alder("C", 2), at_alder("D", 2), at_alder("E", 2)]
  now = after(parties, [cancel(1, "B")])
  expect ids(now.updates[0].turns) == ["D"]
  expect ids(now.permits) == ["C", "D"] and now.waiting == ["A", "E"]
}

test "a party may leave the waiting list" {
  now = after([at_alder("A"), at_alder("B"), at_alder("C")], [cancel(1, "C"), cancel(1, "B")])
  expect now.updates.map(report => ids(report.turns)) == [[], ["A"]]
  expect ids(now.permits) == ["A"] and now.waiting.is_empty()
}

test "a permit is never upgraded" {
  second_best = party_of("C", 4, [trip_from(10, ["Alder"]), trip_from(10, ["Birch"])])
  now = after([at_alder("B"), second_best], [cancel(1, "B")])
  expect now.updates[0].turns.is_empty()
  expect now.permits.map(outcome => outcome.defeats.size) == [1]
}

test "a party that cancels on the trail frees the nights that are still to come" {
  long = party_of("B", 4, [trip_from(9, ["Alder", "Alder", "Alder"])])
  now = after([long, at_alder("C", day: 10), at_alder("A", day: 11)], [cancel(10, "B")])
  expect ids(now.permits) == ["A"] and now.waiting == ["C"]
}

test "an update's date is from the previous one's to the season's last night" {
  parties = [at_alder("A"), at_alder("B"), at_alder("C")]
  expect after(parties, [cancel(20, "A"), cancel(20, "B")]).waiting == ["C"]
  expect after(parties, [cancel(21, "A")]) fails Problem.in_update(1, :date_after_season(_))
  expect after(parties, [
    cancel(1, "A"),
    cancel(5, "B"),
    cancel(4, "Z"),
    cancel(21, "Z"),
  ]) fails problem and problem == Problem.in_update(3, :date_out_of_order(july(4), july(5)))
}

test "whatever date is typed on a closure, it's refused or the party that it shuts out is listed" {
  party = party_of("A", 4, [trip_from(10, ["Alder", "Birch"])])
  for days in -800..=800 {
    on = try july(11).plus_days(days)
    now = after([party], [Update { ..close(11, "Birch", 11, 11), on }]) catch _ { continue }
    expect now.updates[0].revoked + now.updates[0].on_trail == ["A"]
  }
}

test "no year that's typed on a closure keeps a party on the trail from the rangers" {
  party = party_of("A", 4, [trip_from(10, ["Alder", "Birch"])])
  year = each(0, 27, 2025, 2026, 2027, 2028, 9999)
  closing = Update { ..close(11, "Birch", 11, 11), on: try Date.of(year, 7, 11) }
  if year == 2027 {
    expect after([party], [closing]).updates[0].on_trail == ["A"]
  } else {
    expect after([party], [closing]) fails Problem.in_update(1, _)
  }
}

test "only a party that holds a permit or waits can cancel" {
  parties = [at_alder("A"), at_alder("B"), Application { ..at_alder("A"), id: "set aside" }]
  id = each("B", "b", "set aside")
  expect after(parties, [cancel(1, "B"), cancel(2, id)]) fails problem
    and problem == Problem.in_update(2, :nothing_to_cancel(id))
}

test "the draw's own mistakes are named ahead of an update's" {
  expect after([at_alder("A"), at_alder("A")], [cancel(1, "Z")]) fails Problem.repeated_id("A")

  var trail = sample_trail()
  trail.camps["Elm"].nightly_capacity[july(21)] = 1
  expect draw(
    Input { trail, applications: [], updates: [cancel(1, "Z")] },
    "spring",
  ) fails Problem.capacity_out_of_season("Elm", _)
}

test "a late application joins the end of the list, whatever its losses" {
  unlucky = Application { ..at_alder("L"), earlier_losses: 999 }
  now = after([at_alder("B"), at_alder("C")], [late(1, unlucky), cancel(2, "B")])
  expect now.updates.map(report => ids(report.turns)) == [["L"], ["C"]]
  expect now.updates[0].turns[0].defeats[0].obstacle == :full
  expect ids(now.permits) == ["C"] and now.waiting == ["L"]
}

test "a late application that fits is granted at once" {
  now = after([at_alder("B"), at_alder("C")], [late(1, at_alder("L", day: 11))])
  expect ids(now.updates[0].turns) == ["L"]
  expect ids(now.permits) == ["B", "L"] and now.waiting == ["C"]
}

test "a late application is set aside until its people's other party cancels" {
  other = each("B", "C", "L")  // one that won, one that waits and one that came late
  person = " LEADER  of {other}"
  again = Application { ..at_alder("M", day: 15), people: ["mo", person] }
  now = after(
    [at_alder("B"), at_alder("C")],
    [
      late(1, at_alder("L")),
      late(1, again),
      cancel(2, other),
      late(3, Application { ..again, id: "N" }),
    ],
  )
  expect now.updates[1].set_aside == [SetAside { application: "M", person, entered_on: other }]
  expect now.updates[1].turns.is_empty()
  expect now.updates[3].set_aside.is_empty() and ids(now.permits).last() == "N"
}

test "an id can't be used again, even if it was set aside or cancelled" {
  parties = [at_alder("A"), at_alder("B"), Application { ..at_alder("A"), id: "C" }]
  earlier: List<Update> = [
    cancel(1, "B"),
    late(1, at_alder("L")),
    late(1, Application { ..at_alder("L"), id: "M" }),
  ]
  id = each("A", "B", "C", "L", "M")
  expect after(parties, earlier + [late(2, at_alder(id))]) fails problem
    and problem == Problem.in_update(4, :repeated_id(id))
}

test "a late application's places are checked, even if it would be set aside" {
  (party, trip) = (Application { ..at_alder("A"), id: "L" }, trip_from(10, ["Alder"]))
  (wrong, mistake) = each(
    (trip_from(10, ["Alder", "Fir"]), Problem.unknown_camp("L", "Fir")),
    (Trip { ..trip, finish: "West" }, Problem.unknown_trailhead("L", "West")),
  )
  expect after(
    [at_alder("A")],
    [late(1, Application { ..party, trips: [trip, wrong] })],
  ) fails problem and problem == Problem.in_update(1, mistake)
}

test "a closure revokes whole permits, and their other nights go to the waiting list" {
  through = party_of("B", 4, [trip_from(10, ["Alder", "Birch"])])
  now = after([through, at_alder("C"), at_alder("A")], [close(9, "Birch", 11, 12)])
  expect now.updates[0].revoked == ["B"] and now.updates[0].on_trail.is_empty()
  expect now.updates[0].turns[0].defeats[0].obstacle == :closed
  expect ids(now.updates[0].turns) == ["B", "C"]
  expect ids(now.permits) == ["C"] and now.waiting == ["B", "A"]
}

test "revoked parties go to the head of the list in order of issue, and not of the draw" {
  parties = [at_alder("B", 2), at_alder("C", 3), at_alder("A", 1), at_alder("D", 4)]
  now = after(parties, [cancel(1, "B"), close(2, "Alder", 10, 10)])
  expect now.updates[1].revoked == ["A", "C"]
  expect now.permits.is_empty() and now.waiting == ["A", "C", "D"]
}

test "a closure affects a permit by its own nights, from the update's date on" {
  party = party_of("A", 4, [trip_from(10, ["Alder", "Birch", "Cedar"])])
  (update, effect) = each(
    (close(9, "Birch", 11, 11), Effect.revoked),
    (close(10, "Birch", 11, 11), Effect.on_trail),
    (close(11, "Birch", 11, 11), Effect.on_trail),
    (close(12, "Birch", 11, 12), Effect.untouched),
    (close(9, "Birch", 1, 10), Effect.untouched),
    (close(9, "Birch", 12, 20), Effect.untouched),
    (close(9, "Elm", 1, 20), Effect.untouched),
  )
  now = after([party], [update])
  expect now.updates[0].revoked.has("A") == (effect is :revoked)
  expect now.updates[0].on_trail.has("A") == (effect is :on_trail)
  expect ids(now.permits).has("A") == (effect is not :revoked)
}

test "a party on the trail keeps its room, and a closed camp stays closed" {
  party = party_of("B", 4, [trip_from(10, ["Alder", "Birch", "Alder"])])
  hopeful = party_of("L", 1, [trip_from(12, ["Alder"]), trip_from(13, ["Birch"])])
  now = after([party], [close(10, "Birch", 11, 13), close(10, "Birch", 11, 11), late(10, hopeful)])
  expect now.updates.map(report => report.on_trail) == [["B"], ["B"], []]
  expect now.updates[2].turns[0].defeats.map(defeat => defeat.obstacle) == [:full, :closed]
}

test "a closure needs a camp on the trail, and a night in the season" {
  expect after([], [close(1, "Elm", 20, 31)]).updates.size == 1
  (update, mistake) = each(
    (close(1, "Fir", 2, 3), Problem.unknown_closure_camp("Fir")),
    (close(1, "Elm", 21, 31), Problem.closure_out_of_season("Elm", july(21))),
  )
  expect after([], [update]) fails problem and problem == Problem.in_update(1, mistake)
}

test "a changed party keeps its trip and its place in the order of issue" {
  second_best = party_of("C", 3, [trip_from(10, ["Alder"]), trip_from(10, ["Birch"])])
  parties = [at_alder("B", 3), second_best, at_alder("A", day: 11)]
  party_size = each(1, 3, 4)  // As a party of 1, its favorite trip would fit.
  before = draw(Input { trail: sample_trail(), applications: parties }, "spring").drawn
  now = after(parties, [change(1, "C", party_size, ["flo"])])
  expect now.permits == [before[0], Outcome { ..before[1], people: ["flo"], party_size }, before[2]]
  expect now.updates[0].turns.is_empty()
}

test "room that a smaller party gives up goes to the first party that it fits" {
  parties = [at_alder("B"), at_alder("C", 3), at_alder("A", 2), at_alder("D", 2)]
  now = after(parties, [resize(1, "B", 3), resize(1, "B", 2)])
  expect now.updates.map(report => ids(report.turns)) == [[], ["A"]]
  expect now.waiting == ["C", "D"]
}

test "a larger party holds its new room, until it cancels" {
  updates = [
    resize(1, "B", 4),
    late(1, at_alder("L", 1)),
    late(1, at_alder("M", 3)),
    cancel(2, "B"),
  ]
  now = after([at_alder("B", 1)], updates)
  expect now.updates.map(report => ids(report.turns)) == [[], ["L"], ["M"], ["L", "M"]]
}

test "a changed party keeps its place on the list, and its turn is reported only if it wins" {
  parties = [at_alder("B", 3), at_alder("C"), at_alder("A"), at_alder("D")]
  lost = after(parties, [resize(1, "A", each(2, 4, 200))])
  expect lost.updates[0].turns.is_empty() and lost.waiting == ["C", "A", "D"]

  won = after(parties, [change(1, "A", 1, ["flo"])])
  expect won.updates[0].turns.map(outcome => (outcome.people[0], outcome.party_size))
    == [("flo", 1)]
  expect won.waiting == ["C", "D"]
}

test "a party that's revoked has its turn at its new size" {
  party = party_of("B", 4, [trip_from(10, ["Alder"]), trip_from(10, ["Birch"])])
  at_birch = party_of("C", 3, [trip_from(10, ["Birch"])])
  now = after([party, at_birch], [change(1, "B", 1, ["flo"]), close(2, "Alder", 10, 10)])
  expect ids(now.permits) == ["C", "B"]
  expect now.permits[1].people == ["flo"] and now.permits[1].party_size == 1
}

test "someone who was dropped may apply again, and someone who stepped in may not" {
  dropped = Application { ..at_alder("B", day: 11), id: "L" }
  stand_in = Application { ..at_alder("M", day: 12), people: ["FLO"] }
  now = after([at_alder("B")], [change(1, "B", 4, ["flo"]), late(1, dropped), late(1, stand_in)])
  expect ids(now.permits) == ["B", "L"]
  expect now.updates[2].set_aside == [SetAside { application: "M", person: "FLO", entered_on: "B" }]
}

test "only a party that holds a permit or waits can change" {
  parties = [at_alder("A"), at_alder("B"), Application { ..at_alder("A"), id: "set aside" }]
  id = each("B", "b", "set aside")
  expect after(parties, [cancel(1, "B"), change(2, id, 1, ["leader of A"])]) fails problem
    and problem == Problem.in_update(2, :nothing_to_change(id))
}

test "a change can't list someone from another party, until they leave it" {
  (id, other) = (each("A", "D"), each("B", "C", "L"))  // Each of them won, waits or came late.
  parties = [at_alder("B"), at_alder("C"), at_alder("A", day: 11), at_alder("D")]
  person = " LEADER  of {other}"
  (applying, joining) = (late(1, at_alder("L")), change(2, id, 4, ["leader of {id}", person]))
  expect after(parties, [applying, joining]) fails problem
    and problem == Problem.in_update(2, :person_in_other_party(id, person, other))

  leaving = each(cancel(1, other), change(1, other, 4, ["flo"]))
  expect after(parties, [applying, leaving, joining]).updates.size == 3
}

test "a party can only grow into the room that crews and others leave on each of its nights" {
  var trail = sample_trail()
  trail.camps["Birch"].nightly_capacity[july(11)] = 5
  input = Input {
    trail,
    crew_plans: [crew_at("Birch", 1, 11, 11)],
    applications: [
      party_of("B", 1, [Trip { ..trip_from(10, ["Alder", "Birch"]), days_later: 5 }]),
      party_of("C", 1, [trip_from(11, ["Birch"])]),
    ],
  }

  grown = draw(Input { ..input, updates: [resize(1, "B", 3)] }, "spring")
  expect grown.after_draw?.permits[0].party_size == 3
  expect draw(Input { ..input, updates: [resize(1, "B", 4)] }, "spring") fails problem
    and problem == Problem.in_update(1, :no_room_to_grow("B", "Birch", july(11)))
}

test "a party that has set out may shrink or swap people, but not grow" {
  party = party_of("B", 2, [trip_from(10, ["Alder", "Birch"])])
  expect after([party], [resize(9, "B", 3)]).permits[0].party_size == 3

  (day, party_size) = (each(10, 11, 20), each(1, 2))
  expect after([party], [change(day, "B", party_size, ["flo"])]).permits[0].people == ["flo"]
  expect after([party], [resize(day, "B", 3)]) fails problem
    and problem == Problem.in_update(1, :too_late_to_grow("B", july(10)))
}

test "a party on the trail can't bring more people to a closed camp" {
  party = party_of("B", 2, [trip_from(10, ["Alder", "Birch"])])
  expect after([party], [close(10, "Birch", 11, 11), resize(10, "B", 3)]) fails Problem.in_update(
    2,
    :too_late_to_grow("B", _),
  )
}

test "a party that shrinks on the trail frees the nights that are still to come" {
  long = party_of("B", 4, [trip_from(9, ["Alder", "Alder", "Alder"])])
  now = after([long, at_alder("C", 2, day: 10), at_alder("A", 2, day: 11)], [resize(10, "B", 2)])
  expect ids(now.permits) == ["B", "A"] and now.waiting == ["C"]
}

test "the earliest mistake is named, whether or not it's a party that can't grow" {
  (too_large, unknown) = (resize(1, "B", 5), cancel(1, "Z"))
  expect after([at_alder("B")], [too_large, unknown]) fails Problem.in_update(
    1,
    :no_room_to_grow(_, _, _),
  )
  expect after([at_alder("B")], [resize(1, "B", 3), unknown, too_large]) fails Problem.in_update(
    2,
    :nothing_to_cancel(_),
  )
  expect after(
    [at_alder("B"), at_alder("C")],
    [change(1, "B", 5, ["leader of C"])],
  ) fails Problem.in_update(1, :person_in_other_party(_, _, _))
}
