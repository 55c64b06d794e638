// The command on the inputs in the folders of examples/.
import json
import server/scenarios { CommandResult, run_command }
import ../main { with_tool }
import ../../permits { Input, draw }

// Each NAME.json in these folders is an input, and NAME.txt is what the command prints for it.
const draw_examples = embed "../../examples/draws/"
const update_examples = embed "../../examples/updates/"
const refusal_examples = embed "../../examples/refusals/"

fn example_file(file: Str) -> Text {
  for (name, contents) in draw_examples[..] + update_examples + refusal_examples {
    if name == file { return contents.utf8_lossy() }
  }

  panic("there's such a file")
}

test "each example prints what's beside it" with scenarios {
  name = each(
    "third_choice",
    "layover_as_json",
    "cancellations",
    "too_late",
    "late_applications",
    "revoked",
    "revoked_twice",
    "on_the_trail",
    "as_json",
    "smaller_party",
    "larger_party",
    "changed_while_waiting",
    "change_as_json",
    "dropped_applies_again",
    "changed_then_revoked",
    "blank_characters",
    "curly_apostrophes",
    "earliest_and_latest",
  )
  arguments = if name.ends_with("as_json") { "--seed spring --json" } else { "--seed spring" }
  with_tool(() => {
    expect run_command(arguments, input: example_file("{name}.json"))
      == CommandResult { stdout: example_file("{name}.txt") }
  })
}

test "of an example's mistakes, the first in order is named" with scenarios {
  name = each(
    "crew_before_dates",
    "growth_before_unknown_id",
    "growth_on_first_night",
    "person_before_growth",
  )
  with_tool(() => {
    expect run_command("--seed spring", input: example_file("{name}.json"))
      == CommandResult { exit_code: 1, stderr: example_file("{name}.txt") }
  })
}

test "damaged updates are applied or refused, and never panic" (position: u16, new_byte: u8) {
  var damaged = example_file(
    each("late_applications.json", "revoked.json", "changed_while_waiting.json")
  ).into_bytes()
  damaged[Int(position) % damaged.size] = new_byte
  input = json.decode_strict<Input>(damaged) catch _ { return }
  results = draw(input, "spring") catch _ { return }
  expect results.after_draw?.updates.size == input.updates.size
}
