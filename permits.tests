import random
import tasks
import time { Date }
import ./src/generators {
  changed_input, expect_reached, misupdated_input, random_input, redated_input, respelled,
  updated_input,
}
import ./src/model { model_date_mistakes, model_draw }
import ./src/samples { crew_at, first_date, july, last_date, party_of, sample_trail, trip_from }

fn draw_of(applications: [Application], crew_plans: [CrewStay] = []) -> Results {
  draw(Input { trail: sample_trail(), crew_plans, applications }, "spring")
}

test "a draw may have no applications" { expect draw_of([]).drawn.is_empty() }

test "crews come before hikers" {
  results = draw_of([party_of("a", 2, [trip_from(2, ["Alder"])])], [crew_at("Alder", 3, 2, 2)])
  expect results.drawn[0].permit is none
}

test "a mistake in any application stops the draw" {
  trip = trip_from(2, ["Alder"])
  good = party_of("a", 1, [trip])
  expect draw_of([good, good]) fails Problem.repeated_id("a")
  expect draw_of([
    good,
    party_of("b", 1, [trip, trip_from(2, ["Alder", "Fir"])]),
  ]) fails Problem.unknown_camp("b", "Fir")
  expect draw_of([
    party_of("b", 1, [Trip { ..trip, start: "East" }]),
  ]) fails Problem.unknown_trailhead("b", "East")
  expect draw_of([
    party_of("b", 1, [Trip { ..trip, finish: "West" }]),
  ]) fails Problem.unknown_trailhead("b", "West")
}

test "a date that doesn't suit the season is named, and any other is drawn" (input_seed: u32) {
  input = redated_input(input_seed)
  mistakes = model_date_mistakes(input)
  if mistakes.is_empty() {
    expect draw(input, "spring") == model_draw(input, "spring")
  } else {
    expect draw(input, "spring") fails problem and mistakes.has(problem)
  }
}

test "the redated inputs reach each mistake alone, and dates that only just pass" {
  var seen = Set<Text>()
  for input_seed in 0..300 {
    input = redated_input(u32(input_seed))
    season = input.trail.season
    match model_date_mistakes(input) {
      [:closure_out_of_season(_, _)] => seen.add("wrong closure")
      [:capacity_out_of_season(_, _)] => seen.add("wrong capacity")
      [:crew_in_wrong_year(_, _)] => seen.add("wrong crew")
      [] => {
        if season.first.year < season.last.year { seen.add("a season over the new year") }
        if input.crew_plans.any(stay => stay.nights.last < season.first) { seen.add("early crew") }
        for _, camp in input.trail.camps {
          if camp.nightly_capacity.any((night, _) => not season.has(night)) {
            seen.add("a crew's capacity")
          }
        }
      }
      else => {}
    }
  }

  expect_reached(seen, [
    "wrong closure",
    "wrong capacity",
    "wrong crew",
    "a season over the new year",
    "early crew",
    "a crew's capacity",
  ])
}

type Line = closure | capacity | crew

// Gives an input one more line about July 2 at Alder, in that year.
fn with_line(take input: Input, line: Line, year: Int) -> Input {
  night = Date.of(year, 7, 2) else panic("the year is in the calendar")
  nights = Nights { first: night, last: night }
  match line {
    :closure => input.trail.camps["Alder"].closures.push(nights)
    :capacity => input.trail.camps["Alder"].nightly_capacity[night] = 0
    :crew => input.crew_plans.push(CrewStay { crew: "Saws", size: 1, camp: "Alder", nights })
  }

  input
}

test "no year that's typed on a line lets a party have the room that the line takes" {
  (line, year) = (each(Line.all), each(0, 27, 2026, 2027, 2028, 2072, 9999))
  plain = Input {
    trail: sample_trail(),
    applications: [party_of("a", 4, [trip_from(2, ["Alder"])])],
  }

  input = with_line(plain, line, year)
  if year == 2027 {
    expect draw(input, "spring").drawn[0].permit is none
  } else {
    expect draw(input, "spring") fails _
  }
}

test "any other mistake is named ahead of a date" {
  good = party_of("a", 1, [trip_from(2, ["Alder"])])
  var input = with_line(Input { trail: sample_trail(), applications: [good] }, each(Line.all), 2026)
  expected = each(
    Problem.unknown_crew_camp("Saws", "Fir"),
    Problem.crew_does_not_fit("Saws", "Elm", july(2)),
    Problem.repeated_id("a"),
    Problem.unknown_camp("a", "Fir"),
    Problem.unknown_trailhead("a", "East"),
  )
  match expected {
    :unknown_crew_camp(_, camp) => input.crew_plans.push(crew_at(camp, 1, 2, 2))
    :crew_does_not_fit(_, camp, _) => input.crew_plans.push(crew_at(camp, 5, 2, 2))
    :unknown_camp(_, camp) => input.applications[0].trips[0].camps[0] = camp
    :unknown_trailhead(_, name) => input.applications[0].trips[0].start = name
    else => input.applications.push(good)
  }

  expect draw(input, "spring") fails problem and problem == expected
}

test "applying again changes nothing about the draw" (seed: Text, extra_losses: List<u8>) {
  trail = sample_trail()
  ann = party_of("ann", 4, [trip_from(2, ["Alder"])])
  once: List<Application> = [ann, party_of("bo", 4, [trip_from(2, ["Alder"])])]
  var again = copy once
  for at, earlier_losses in extra_losses {
    again.push(Application { ..ann, id: "ann {at}", earlier_losses })
  }

  results = draw(Input { trail, applications: again }, seed)
  expect results.drawn == draw(Input { trail, applications: once }, seed).drawn
  expect results.set_aside.size == extra_losses.size
}

test "the draw agrees with a model that tries everything" (input_seed: u32, seed: Text) {
  input = random_input(input_seed)
  expect draw(input, seed) == model_draw(input, seed)
}

// The random inputs list their camps by name, which would hide a tie that went by the listing.
test "the order that camps and crews are listed in doesn't matter" (input_seed: u32, seed: Text) {
  input = random_input(input_seed)
  camps = Map.of_pairs(input.trail.camps.map((name, camp) => (copy name, camp)).reversed())
  relisted = Input {
    ..input,
    trail: Trail { ..input.trail, camps },
    crew_plans: input.crew_plans.reversed(),
  }

  expect draw(relisted, seed) == draw(input, seed)
}

fn dates_of(walk: Itinerary) -> Text {
  ["earlier", "same dates", "later"][walk.days_moved.sign() + 1]
}

test "the model's inputs reach every kind of outcome" {
  var seen = Set<Text>()
  for input_seed in 0..300 {
    input = random_input(u32(input_seed))
    results = draw(input, "spring")
    expect results == model_draw(input, "spring")
    if not results.set_aside.is_empty() { seen.add("set aside") }
    for outcome in results.drawn {
      for defeat in outcome.defeats { seen.add(defeat.obstacle.name) }
      walk = outcome.permit else continue
      swaps = walk.stays.count(stay => stay.in_place_of is not none)
      seen.add("{dates_of(walk)}, {["same camps", "one swap", "several swaps"][min(swaps, 2)]}")
    }
  }

  expect_reached(seen, [
    "set aside",
    "out_of_season",
    "closed",
    "full",
    "out_of_reach",
    "earlier, same camps",
    "earlier, one swap",
    "earlier, several swaps",
    "same dates, same camps",
    "same dates, one swap",
    "same dates, several swaps",
    "later, same camps",
    "later, one swap",
    "later, several swaps",
  ])
}

test "updates agree with a model that gives everyone every turn" (input_seed: u32, seed: Text) {
  input = updated_input(input_seed)
  expect draw(input, seed) == model_draw(input, seed)
}

test "the model's updates reach every kind of event" {
  var seen = Set<Text>()
  for input_seed in 0..200 {
    input = updated_input(u32(input_seed))
    results = draw(input, "spring")
    expect results == model_draw(input, "spring")
    for at, report in (try results.after_draw).updates {
      if report.revoked.size > 1 { seen.add("several revoked") }
      if not report.on_trail.is_empty() { seen.add("on the trail") }
      if not report.set_aside.is_empty() { seen.add("set aside") }
      for outcome in report.turns {
        for defeat in outcome.defeats { seen.add(defeat.obstacle.name) }
        walk = outcome.permit else continue
        if report.revoked.has(outcome.application) {
          seen.add("revoked and granted again")
        } else if not report.revoked.is_empty() {
          seen.add("given a revoked party's room")
        } else if input.updates[at].cancel is not none {
          is_swapped = walk.stays.any(stay => stay.in_place_of is not none)
          camps = if is_swapped { "other camps" } else { "same camps" }
          seen.add("given cancelled room, {dates_of(walk)}, {camps}")
        }
      }
    }
  }

  expect_reached(seen, [
    "several revoked",
    "on the trail",
    "set aside",
    "revoked and granted again",
    "given a revoked party's room",
    "out_of_season",
    "closed",
    "full",
    "out_of_reach",
    "too_late",
    "given cancelled room, earlier, same camps",
    "given cancelled room, earlier, other camps",
    "given cancelled room, same dates, same camps",
    "given cancelled room, same dates, other camps",
    "given cancelled room, later, same camps",
    "given cancelled room, later, other camps",
  ])
}

test "the earliest update with a mistake is named, and any others are applied" {
  var seen = Set<Text>()
  for input_seed in 0..200 {
    input = misupdated_input(u32(input_seed))
    expected = model_draw(input, "spring") catch mistake {
      expect draw(input, "spring") fails problem and problem == mistake
      if mistake is :in_update(_, inner) { seen.add(inner.name) }
      continue
    }

    expect draw(input, "spring") == expected
  }

  expect_reached(seen, [
    "date_out_of_order",
    "date_long_before_season",
    "date_after_season",
    "date_after_closure",
    "nothing_to_cancel",
    "repeated_id",
    "unknown_camp",
    "unknown_trailhead",
    "unknown_closure_camp",
    "closure_out_of_season",
  ])
}

test "a further update rewrites nothing, and takes only the permits that it names" (
  input_seed: u32,
) {
  input = updated_input(input_seed)
  whole = draw(input, "spring")
  reports = (try whole.after_draw).updates
  var held = whole.drawn.filter(outcome => outcome.permit is not none)
  expect draw(Input { ..input, updates: [] }, "spring") == Results { ..whole, after_draw: none }
  for at, update in input.updates {
    so_far = draw(Input { ..input, updates: input.updates[..at + 1] }, "spring")
    expect so_far.drawn == whole.drawn and so_far.set_aside == whole.set_aside
    after = try so_far.after_draw
    expect after.updates == reports[..at + 1]

    held.retain(
      outcome => outcome.application != update.cancel
        and not reports[at].revoked.has(outcome.application)
    )
    held.append(reports[at].turns.filter(outcome => outcome.permit is not none))
    expect after.permits == held
  }
}

// Takes out each update that's refused, as the office would, and returns their mistakes.
fn mend(edit input: Input, seed: Str) -> List<Problem> {
  var mistakes = List<Problem>()
  loop {
    _ = draw(input, seed) catch problem {
      :in_update(number, _) = problem else panic("only the updates have mistakes")
      _ = input.updates.remove(number - 1)
      mistakes.push(problem)
      continue
    }

    return mistakes
  }
}

// The model has to name each of the same mistakes in turn, and then give the same results.
fn mend_with_model(edit input: Input, seed: Str) -> List<Problem> {
  var modeled = copy input
  mistakes = mend(edit input, seed)
  for mistake in mistakes {
    expect model_draw(modeled, seed) fails problem and problem == mistake
    if mistake is :in_update(number, _) { _ = modeled.updates.remove(number - 1) }
  }

  expect draw(input, seed) == model_draw(input, seed)
  mistakes
}

test "changes and their mistakes agree with the model" (input_seed: u32, seed: Text) {
  var input = changed_input(input_seed)
  _ = mend_with_model(edit input, seed)
}

test "no spelling of a name is another chance, in the draw, late or by a change" (input_seed: u32) {
  var input = respelled(changed_input(input_seed), input_seed)
  _ = mend_with_model(edit input, "spring")
}

test "the model's changes reach every kind of event" {
  set_time_limit(120s)
  var seen = Set<Text>()
  for input_seed in 0..60 {
    var input = changed_input(u32(input_seed))
    for mistake in mend_with_model(edit input, "spring") {
      if mistake is :in_update(_, inner) and inner is not :nothing_to_cancel(_) {
        seen.add(inner.name)
      }
    }

    results = draw(input, "spring")
    for at, update in input.updates {
      change = update.change else continue
      before = standing_after(input, at)
      turns = (try results.after_draw).updates[at].turns
      if before.permits.first_where(held => held.application == change.id) is some(held) {
        move = ["shrank", "kept its size", "grew"][(change.party_size - held.party_size).sign() + 1]
        seen.add("a permit {move}, and {if turns.is_empty() { "nobody" } else { "someone" }} won")
      } else {
        seen.add(
          if turns.is_empty() { "a waiting party still waits" } else { "a waiting party won" }
        )
      }
    }
  }

  expect_reached(seen, [
    "nothing_to_change",
    "person_in_other_party",
    "too_late_to_grow",
    "no_room_to_grow",
    "a permit shrank, and someone won",
    "a permit shrank, and nobody won",
    "a permit kept its size, and nobody won",
    "a permit grew, and nobody won",
    "a waiting party won",
    "a waiting party still waits",
  ])
}

// The results of the input's first `count` updates, which may be none.
fn standing_after(input: Input, count: Int) -> AfterDraw {
  results = draw(Input { ..input, updates: input.updates[..count] }, "spring")
  results.after_draw else AfterDraw {
    updates: [],
    permits: results.drawn.filter(outcome => outcome.permit is not none),
    waiting: results.drawn
      .filter(outcome => outcome.permit is none)
      .map(outcome => outcome.application),
  }
}

test "a change rewrites nothing, moves no trip and costs nobody their place" (input_seed: u32) {
  var input = changed_input(input_seed)
  _ = mend(edit input, "spring")
  expect draw(input, "spring").drawn == draw(Input { ..input, updates: [] }, "spring").drawn
  for at, update in input.updates {
    if update.change is none { continue }
    (before, after) = (standing_after(input, at), standing_after(input, at + 1))
    turns = after.updates[at].turns
    expect after.updates[..at] == before.updates
    expect after.permits.map(held => (copy held.application, copy held.permit))
      == (before.permits + turns).map(held => (copy held.application, copy held.permit))
    expect after.waiting == before.waiting.filter(id => not turns.any(won => won.application == id))
  }
}

test "the ends of the calendar and the largest numbers are drawn like any others" {
  (night, inward) = each((first_date(), 1), (last_date(), -1))
  next = try night.plus_days(inward)
  far = Km.units(Int.max_value())
  trail = Trail {
    season: Nights { first: min(night, next), last: max(night, next) },
    trailheads: Map.of_pairs([("South", 0)]),
    camps: Map.of_pairs([("Far", Camp { km: far, capacity: 1 << 56 })]),
  }

  trip = Trip {
    ..trip_from(1, ["Far"]),
    first_night: night,
    days_earlier: 1 << 56,
    days_later: 1 << 56,
    allows_neighbors: true,
  }

  applications =
    ["a", "b", "c"].map(id => Application { ..party_of(id, 1 << 56, [trip]), max_daily_km: far })
  drawn = draw(Input { trail, applications }, "spring").drawn
  expect drawn.map(outcome => outcome.permit?.days_moved) == [0, inward, none]
  expect drawn[2].defeats[0].night == night
}

test "room that's given up at an end of the calendar goes to a party that fits there" {
  (first, last) = (first_date(), last_date())
  (night, outward) = each((try first.plus_days(1), -1), (last, 1))
  inner = try night.plus_days(-outward)
  trail = Trail {
    ..sample_trail(),
    season: Nights { first: min(night, inner), last: max(night, inner) },
  }

  trip = Trip {
    ..trip_from(1, ["Alder"]),
    first_night: night,
    days_earlier: 1 << 56,
    days_later: 1 << 56,
  }

  too_long = Trip { ..trip, first_night: july(1), camps: ["Alder", "Alder", "Alder"] }
  on = try trail.season.first.plus_days(-1)
  late = [("b", trip), ("long", too_long), ("c", trip)].map(((id, wanted)) => Update {
    on,
    application: party_of(id, 4, [wanted]),
  })

  updates = late + [Update { on, cancel: "a" }]
  results = draw(Input { trail, applications: [party_of("a", 4, [trip])], updates }, "spring")
  after = try results.after_draw
  expect after.permits.map(outcome => outcome.permit?.stays[0].night) == [inner, night]
  expect after.waiting == ["long"]
}

// Each input that's given to this is under a megabyte. The test fails if its draw needs 64.
fn draw_in_little_memory(input: Input) -> Results {
  tasks.isolated(limits: tasks.Limits { memory: 64 << 20 }, () => draw(input, "spring"))
}

test "a crew may stay until the end of the calendar" {
  forever_on = Nights { first: july(2), last: last_date() }
  input = Input {
    trail: sample_trail(),
    crew_plans: [CrewStay { crew: "Caretakers", size: 3, camp: "Alder", nights: forever_on }],
    applications: [party_of("a", 2, [trip_from(20, ["Alder"]), trip_from(1, ["Alder"])])],
  }

  outcome = draw_in_little_memory(input).drawn[0]
  expect outcome.defeats.map(defeat => defeat.obstacle) == [:full]
  expect outcome.permit is not none
}

test "an update may close a camp for the whole calendar" {
  closure = Closure { camp: "Alder", nights: Nights { first: first_date(), last: last_date() } }
  input = Input {
    trail: sample_trail(),
    applications: [party_of("a", 2, [trip_from(20, ["Alder"])])],
    updates: [Update { on: july(1), closure }],
  }

  expect draw_in_little_memory(input).after_draw?.waiting == ["a"]
}

test "a run of nights takes no more memory for being long" (input_seed: u32, stretched: u32) {
  var input = random_input(input_seed), rng = random.new(stretched)
  input.trail.season = stretch(edit rng, input.trail.season)
  for edit stay in input.crew_plans { stay.nights = stretch(edit rng, stay.nights) }
  for _, edit camp in input.trail.camps {
    for edit closure in camp.closures { closure = stretch(edit rng, closure) }
  }

  expect draw_in_little_memory(input) == model_draw(input, "spring")
}

// May move either end of the nights to that end of the calendar.
fn stretch(edit rng: random.Rng, nights: Nights) -> Nights {
  Nights {
    first: if rng.chance(0.5) { first_date() } else { nights.first },
    last: if rng.chance(0.5) { last_date() } else { nights.last },
  }
}

test "a long id on a long list of people doesn't fill the memory" {
  people = List<Person>.filled_by(5000, number => "person {number}")
  party = Application { ..party_of("x".repeat(50_000), 5000, [trip_from(2, ["Alder"])]), people }
  input = Input { trail: sample_trail(), applications: [party] }
  expect draw_in_little_memory(input).drawn[0].people == people
}

type LongText = id | person | trailhead
type LongList = people | trips | nights | rivals

test "no long text in an application is kept once for each item of a long list" {
  (text, list) = (each(LongText.all), each(LongList.all))
  (long, many) = ("x".repeat(50_000), 2000)
  var trail = sample_trail(), trip = trip_from(2, ["Alder"]), rivals = List<Application>()
  var party = party_of("a", many + 1, [trip])
  match list {
    :people =>
      party.people = party.people + List<Person>.filled_by(many, number => "person {number}")
    :trips => party.trips = List.filled(many, trip)
    :nights => party.trips = [trip_from(2, List<Text>.filled(many, "Alder"))]
    :rivals => rivals = List.filled_by(many, number => party_of("{number}", 1, [trip]))
  }

  trail.trailheads[long] = 0
  match text {
    :id => party.id = long
    :person => party.people[0] = long
    :trailhead => party.trips[0].start = long
  }

  input = Input { trail, applications: rivals + [party] }
  expect draw_in_little_memory(input).drawn.size == input.applications.size
}
