// The office runs the file again for each update, and a run mustn't rewrite the one before it.
import ../generators { changed_input, updated_input }
import ../../permits { AfterDraw, Input, Problem, Results, draw }

test "a further update rewrites nothing, and takes only the permits that it names" (
  input_seed: u32,
) {
  input = updated_input(input_seed)
  whole = draw(input, "spring")
  reports = (try whole.after_draw).updates
  var held = whole.drawn.filter(outcome => outcome.permit is not none)
  expect draw(Input { ..input, updates: [] }, "spring") == Results { ..whole, after_draw: none }
  for at, update in input.updates {
    so_far = draw(Input { ..input, updates: input.updates[..at + 1] }, "spring")
    expect so_far.drawn == whole.drawn and so_far.set_aside == whole.set_aside
    after = try so_far.after_draw
    expect after.updates == reports[..at + 1]

    held.retain(
      outcome => outcome.application != update.cancel
        and not reports[at].revoked.has(outcome.application)
    )
    held.append(reports[at].turns.filter(outcome => outcome.permit is not none))
    expect after.permits == held
  }
}

test "a change rewrites nothing, moves no trip and costs nobody their place" (input_seed: u32) {
  var input = changed_input(input_seed)
  _ = mend(edit input, "spring")
  expect draw(input, "spring").drawn == draw(Input { ..input, updates: [] }, "spring").drawn
  for at, update in input.updates {
    if update.change is none { continue }
    (before, after) = (standing_after(input, at), standing_after(input, at + 1))
    turns = after.updates[at].turns
    expect after.updates[..at] == before.updates
    expect after.permits.map(held => (copy held.application, copy held.permit))
      == (before.permits + turns).map(held => (copy held.application, copy held.permit))
    expect after.waiting == before.waiting.filter(id => not turns.any(won => won.application == id))
  }
}

// Takes out each update that's refused, as the office would, and returns their mistakes.
pub fn mend(edit input: Input, seed: Str) -> List<Problem> {
  var mistakes = List<Problem>()
  loop {
    _ = draw(input, seed) catch problem {
      :in_update(number, _) = problem else panic("only the updates have mistakes")
      _ = input.updates.remove(number - 1)
      mistakes.push(problem)
      continue
    }

    return mistakes
  }
}

// The results of the input's first `count` updates, which may be none.
pub fn standing_after(input: Input, count: Int) -> AfterDraw {
  results = draw(Input { ..input, updates: input.updates[..count] }, "spring")
  results.after_draw else AfterDraw {
    updates: [],
    permits: results.drawn.filter(outcome => outcome.permit is not none),
    waiting: results.drawn
      .filter(outcome => outcome.permit is none)
      .map(outcome => outcome.application),
  }
}
