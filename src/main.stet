// permit-draw --seed TEXT [--json] [FILE]
//
// Reads a season's input as JSON, runs the draw and prints the results.
import cli
import io
import json
import system
import ../permits { Input }
import ./report { report }

// Draws permits for multiday hikes, after reserving room for maintenance crews.
data Options {
  file: cli.File?,  // the trail, crew plans and applications, as JSON (standard input if left out)
  seed: Seed,       // any text, chosen after applications have closed
  as_json: Bool,    // print the results as JSON
}

// An empty seed is most likely a shell variable that wasn't set.
type Seed = Text where not it.is_empty(), "can't be empty"

Options is cli.Cli { file as "FILE", seed as "--seed TEXT", as_json as "--json" }

const bad_input: u8 = 1
const unreadable_input: u8 = 2
const lost_output: u8 = 3

fn main() -> u8 {
  options = cli.read<Options>("permit-draw") catch e { return cli.report(e) }

  // Anyone may check a ticket, so the bytes that are hashed have to be those that were typed.
  seed = system.raw_name_bytes(options.seed).into_text()
    else return cli.report(cli.invalid("permit-draw", "--seed: has to be UTF-8"))
  source = io.reader_or_stdin(options.file?.path()).read_all() catch e {
    return report_error(unreadable_input, "{e}")
  }

  // A misspelled field is refused, since skipping it could drop a closure or a crew.
  input = json.decode_strict<Input>(source) catch e { return report_error(bad_input, describe(e)) }
  results = permits.draw(input, seed) catch e { return report_error(bad_input, "{e}") }
  output = if options.as_json {
    json.pretty(json.encode(results)) + "\n"
  } else {
    report(results, input.updates)
  }

  io.with_stdout(printer => printer(output)) catch e {
    return report_error(lost_output, "the output is incomplete: {e}")
  }

  0
}

// The error's own text is meant for a log, and has * for the name of a camp or a trailhead. So such
// an error is written out again, in the same form but with the name.
fn describe(mistake: json.Error) -> Text {
  hides_name = mistake.path.starts_with("trail.") and mistake.logged_path().has('*')
  if not hides_name { return "{mistake}" }

  // The path has the file's escapes, and a long name may be cut off in the middle of one.
  path = json.unquote("\"{mistake.path}\"") else mistake.path
  "\"{path}{line_note(mistake)}\": {mistake.reason}"
}

// A json.Error has no field for its line. That's only at the end of the logged path, as in
// "trail.camps.*, line 7", and only if json chose to give it. Since names are hidden there, no name
// can pass for a line number.
fn line_note(mistake: json.Error) -> Text {
  (_, line_number) = mistake.logged_path().cut_text(", line ")
  if line_number is some(number) { ", line {number}" } else { "" }
}

fn report_error(exit_code: u8, message: Str) -> u8 {
  io.report(exit_code, "permit-draw: {system.unquoted_line(message)}")
}
