// The library agrees with the slow model on random inputs, and those reach every kind of event.
import ../generators {
  changed_input, expect_reached, misupdated_input, random_input, respelled, updated_input,
}
import ../model { model_draw }
import ../../permits { Input, Itinerary, Problem, draw }
import ./reruns { mend, standing_after }

test "the draw agrees with a model that tries everything" (input_seed: u32, seed: Text) {
  input = random_input(input_seed)
  expect draw(input, seed) == model_draw(input, seed)
}

test "the model's inputs reach every kind of outcome" {
  var seen = Set<Text>()
  for input_seed in 0..300 {
    input = random_input(u32(input_seed))
    results = draw(input, "spring")
    expect results == model_draw(input, "spring")
    if not results.set_aside.is_empty() { seen.add("set aside") }
    for outcome in results.drawn {
      for defeat in outcome.defeats { seen.add(defeat.obstacle.name) }
      walk = outcome.permit else continue
      swaps = walk.stays.count(stay => stay.in_place_of is not none)
      seen.add("{dates_of(walk)}, {["same camps", "one swap", "several swaps"][min(swaps, 2)]}")
    }
  }

  expect_reached(seen, [
    "set aside",
    "out_of_season",
    "closed",
    "full",
    "out_of_reach",
    "earlier, same camps",
    "earlier, one swap",
    "earlier, several swaps",
    "same dates, same camps",
    "same dates, one swap",
    "same dates, several swaps",
    "later, same camps",
    "later, one swap",
    "later, several swaps",
  ])
}

fn dates_of(walk: Itinerary) -> Text {
  ["earlier", "same dates", "later"][walk.days_moved.sign() + 1]
}

test "updates agree with a model that gives everyone every turn" (input_seed: u32, seed: Text) {
  input = updated_input(input_seed)
  expect draw(input, seed) == model_draw(input, seed)
}

test "the model's updates reach every kind of event" {
  var seen = Set<Text>()
  for input_seed in 0..200 {
    input = updated_input(u32(input_seed))
    results = draw(input, "spring")
    expect results == model_draw(input, "spring")
    for at, report in (try results.after_draw).updates {
      if report.revoked.size > 1 { seen.add("several revoked") }
      if not report.on_trail.is_empty() { seen.add("on the trail") }
      if not report.set_aside.is_empty() { seen.add("set aside") }
      for outcome in report.turns {
        for defeat in outcome.defeats { seen.add(defeat.obstacle.name) }
        walk = outcome.permit else continue
        if report.revoked.has(outcome.application) {
          seen.add("revoked and granted again")
        } else if not report.revoked.is_empty() {
          seen.add("given a revoked party's room")
        } else if input.updates[at].cancel is not none {
          is_swapped = walk.stays.any(stay => stay.in_place_of is not none)
          camps = if is_swapped { "other camps" } else { "same camps" }
          seen.add("given cancelled room, {dates_of(walk)}, {camps}")
        }
      }
    }
  }

  expect_reached(seen, [
    "several revoked",
    "on the trail",
    "set aside",
    "revoked and granted again",
    "given a revoked party's room",
    "out_of_season",
    "closed",
    "full",
    "out_of_reach",
    "too_late",
    "given cancelled room, earlier, same camps",
    "given cancelled room, earlier, other camps",
    "given cancelled room, same dates, same camps",
    "given cancelled room, same dates, other camps",
    "given cancelled room, later, same camps",
    "given cancelled room, later, other camps",
  ])
}

test "the earliest update with a mistake is named, and any others are applied" {
  var seen = Set<Text>()
  for input_seed in 0..200 {
    input = misupdated_input(u32(input_seed))
    expected = model_draw(input, "spring") catch mistake {
      expect draw(input, "spring") fails problem and problem == mistake
      if mistake is :in_update(_, inner) { seen.add(inner.name) }
      continue
    }

    expect draw(input, "spring") == expected
  }

  expect_reached(seen, [
    "date_out_of_order",
    "date_long_before_season",
    "date_after_season",
    "date_after_closure",
    "nothing_to_cancel",
    "repeated_id",
    "unknown_camp",
    "unknown_trailhead",
    "unknown_closure_camp",
    "closure_out_of_season",
  ])
}

// The model has to name each of the same mistakes in turn, and then give the same results.
fn mend_with_model(edit input: Input, seed: Str) -> List<Problem> {
  var modeled = copy input
  mistakes = mend(edit input, seed)
  for mistake in mistakes {
    expect model_draw(modeled, seed) fails problem and problem == mistake
    if mistake is :in_update(number, _) { _ = modeled.updates.remove(number - 1) }
  }

  expect draw(input, seed) == model_draw(input, seed)
  mistakes
}

test "changes and their mistakes agree with the model" (input_seed: u32, seed: Text) {
  var input = changed_input(input_seed)
  _ = mend_with_model(edit input, seed)
}

test "no spelling of a name is another chance, in the draw, late or by a change" (input_seed: u32) {
  var input = respelled(changed_input(input_seed), input_seed)
  _ = mend_with_model(edit input, "spring")
}

test "the model's changes reach every kind of event" {
  set_time_limit(120s)
  var seen = Set<Text>()
  for input_seed in 0..60 {
    var input = changed_input(u32(input_seed))
    for mistake in mend_with_model(edit input, "spring") {
      if mistake is :in_update(_, inner) and inner is not :nothing_to_cancel(_) {
        seen.add(inner.name)
      }
    }

    results = draw(input, "spring")
    for at, update in input.updates {
      change = update.change else continue
      before = standing_after(input, at)
      turns = (try results.after_draw).updates[at].turns
      if before.permits.first_where(held => held.application == change.id) is some(held) {
        move = ["shrank", "kept its size", "grew"][(change.party_size - held.party_size).sign() + 1]
        seen.add("a permit {move}, and {if turns.is_empty() { "nobody" } else { "someone" }} won")
      } else {
        seen.add(
          if turns.is_empty() { "a waiting party still waits" } else { "a waiting party won" }
        )
      }
    }
  }

  expect_reached(seen, [
    "nothing_to_change",
    "person_in_other_party",
    "too_late_to_grow",
    "no_room_to_grow",
    "a permit shrank, and someone won",
    "a permit shrank, and nobody won",
    "a permit kept its size, and nobody won",
    "a permit grew, and nobody won",
    "a waiting party won",
    "a waiting party still waits",
  ])
}
