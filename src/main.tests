// These tests run the real main on a simulated machine, as do the command's others in tests/.
import sha256
import shlex
import server/scenarios { CommandResult, run_command }
import ../permits { Results }
import ./samples { party_of, sample_trail, trip_from }
import ./tests/example { example, usual_draw }

pub fn with_tool(scene: fn()) {
  scenarios.run(main, autostart: false, files: [("season.json", example.text)], scene)
}

test "the example is drawn from a file or from standard input" with scenarios {
  with_tool(() => {
    expect run_command("--seed spring season.json") == usual_draw()
    expect example.run() == usual_draw()
  })
}

test "--json prints what the library returns" with scenarios {
  with_tool(() => {
    printed = run_command("--seed spring --json season.json").stdout
    expect json.decode<Results>(printed) == permits.draw(json.decode<Input>(example.text), "spring")
  })
}

test "the order comes from the very bytes of the seed, or it's refused" (text: Text, last_byte: u8)
    with scenarios {
  seed = concat([" Spring ", text, [last_byte]]).filter(byte => byte != 0)
  ids = List.filled_by(8, number => "{number}")
  applications = ids.map(id => party_of(id, 1, [trip_from(2, ["Alder"])]))
  input = json.encode(Input { trail: sample_trail(), applications })
  with_tool(() => {
    run = run_command(shlex.join(["--json", "--seed", system.decode_file_name(seed)]), input: input)
    if seed.utf8() is none {
      expect run.exit_code == 2
    } else {
      expect json.decode<Results>(run.stdout).drawn.map(outcome => outcome.application)
        == ids.sorted_by(id => sha256.sha256(concat([seed, ":{id}:0"])))
    }
  })
}

test "an application that leaves out its losses has none" {
  expect json.decode_strict<Input>(example.text).applications.map(party => party.earlier_losses)
    == [2, 0, 0, 0]
}

test "a missing file or seed exits with 2" with scenarios {
  with_tool(() => {
    expect run_command("--seed spring x")
      == CommandResult { exit_code: 2, stderr: "permit-draw: \"x\": no such file or folder\n" }
    expect run_command("season.json").exit_code == 2
    expect run_command("--seed '' season.json").exit_code == 2
  })
}

test "a name can't add a line to the report" with scenarios {
  with_tool(() => {
    printed = example.replacing(`"A-4"`, `"A-4\n4. A-5"`).run().stdout
    expect printed.lines().size == usual_draw().stdout.lines().size
  })
}
