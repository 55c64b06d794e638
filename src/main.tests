// These tests run the real main on a simulated machine.
import sha256
import shlex
import server/scenarios { CommandResult, run_command }
import ../permits { Results }
import ./samples { party_of, sample_trail, trip_from }
import ./tests/example {
  cancel_line, change_line, closure_line, crew_line, example, late_line, refusal, usual_draw,
}

fn with_tool(scene: fn()) {
  scenarios.run(main, autostart: false, files: [("season.json", example.text)], scene)
}

test "the example is drawn from a file or from standard input" with scenarios {
  with_tool(() => {
    expect run_command("--seed spring season.json") == usual_draw()
    expect example.run() == usual_draw()
  })
}

test "--json prints what the library returns" with scenarios {
  with_tool(() => {
    printed = run_command("--seed spring --json season.json").stdout
    expect json.decode<Results>(printed) == permits.draw(json.decode<Input>(example.text), "spring")
  })
}

test "the order comes from the very bytes of the seed, or it's refused" (text: Text, last_byte: u8)
    with scenarios {
  seed = concat([" Spring ", text, [last_byte]]).filter(byte => byte != 0)
  ids = List.filled_by(8, number => "{number}")
  applications = ids.map(id => party_of(id, 1, [trip_from(2, ["Alder"])]))
  input = json.encode(Input { trail: sample_trail(), applications })
  with_tool(() => {
    run = run_command(shlex.join(["--json", "--seed", system.decode_file_name(seed)]), input: input)
    if seed.utf8() is none {
      expect run.exit_code == 2
    } else {
      expect json.decode<Results>(run.stdout).drawn.map(outcome => outcome.application)
        == ids.sorted_by(id => sha256.sha256(concat([seed, ":{id}:0"])))
    }
  })
}

test "a mistake in the input exits with 1, and says where it is" with scenarios {
  with_tool(() => {
    expect example.replacing(`"size": 5`, `"size": 7`).run()
      == refusal(`crew "Bridge repair": "Cedar Pass" has too little room on 2027-07-09`)
    expect example.replacing(`["Dipper Lake"]`, `["Diper Lake"]`).run()
      == refusal(`application "A-2": there's no camp "Diper Lake"`)
    expect example.replacing(`"camp": "Cedar Pass"`, `"camp": "Cedar"`).run()
      == refusal(`crew "Bridge repair": there's no camp "Cedar"`)
    expect example.replacing(`"North Gate":`, `"North":`).run()
      == refusal(`application "A-1": there's no trailhead "North Gate"`)
    expect example.replacing(`"A-4"`, `"A-2"`).run()
      == refusal(`two applications have the id "A-2"`)
    expect example.replacing(`["Dipper Lake"]`, "[]").run()
      == refusal(`"applications[1].trips[0].camps": a trip needs at least one night`)
    expect example.replacing(`"party_size": 4`, `"party_size": 1`).run()
      == refusal(`"applications[0]": more people are listed than the party's size`)
    expect example.replacing(`"ann"`, `" "`).run()
      == refusal(`"applications[0].people[0]": a person can't be blank`)
    expect example.replacing(`"ann"`, `"\u200b"`).run()
      == refusal(`"applications[0].people[0]": a person can't be blank`)
    expect example.replacing(`"ann"`, `"\u2800"`).run()
      == refusal(`"applications[0].people[0]": a person can't be blank`)
    expect example.replacing(`"2027-07-10", "camps"`, `"9999-12-31", "camps"`).run()
      == refusal(`"applications[0].trips[0]": the trip ends after the year 9999`)
    expect example.replacing(`"Birch Creek": {`, `"Alder Flat": {`).run()
      == refusal(`"trail.camps.Alder Flat, line 7": appears twice`)
    expect example.replacing("closures", "closure").run() == refusal(
      `"trail.camps.Dipper Lake.closure": line 9: closure isn't allowed here. Did you mean closures?`
    )
  })
}

test "a mistake in a camp names the camp, in a file that's all on one line" with scenarios {
  one_line = example.on_one_line()
  backward = `"closures": [{"first": "2027-07-20", "last": "2027-07-10"}]`
  twice = `"Cedar Pass": {"km": 23, "capacity": 2}`
  with_tool(() => {
    expect one_line.adding(`"km": 19.5,`, [backward]).run()
      == refusal(`"trail.camps.Birch Creek.closures[0]": the first night is after the last`)
    expect one_line.adding(`"camps": {`, [twice]).run()
      == refusal(`"trail.camps.Cedar Pass": appears twice`)
  })
}

test "whatever is wrong with a camp or a trailhead, the message says which, and where in it"
    with scenarios {
  (name, key) = each(
    ("Fir Hollow", `"Fir Hollow"`),
    ("Mt. Elm [2] *, line 1", `"Mt. Elm [2] *, line 1"`),
    ("Été 李", `"Été 李"`),
    ("Été", `"\u00c9t\u00e9"`),
  )
  camp = `{"km": 1, "capacity": 2, "nightly_capacity": {"2027-07-12": 3}, `
    + `"closures": [{"first": "2027-07-04", "last": "2027-07-05"}]}`
  parts = [
    ("", camp),
    (".km", "1,"),
    (".capacity", "2,"),
    (".nightly_capacity", `{"2027-07-12": 3}`),
    (".nightly_capacity.2027-07-12", "3"),
    (".closures", `[{"first": "2027-07-04", "last": "2027-07-05"}]`),
    (".closures[0]", `{"first": "2027-07-04", "last": "2027-07-05"}`),
    (".closures[0].first", `"2027-07-04"`),
    (".closures[0].last", `"2027-07-05"`),
  ]

  // Each is a part of the trail, the value that's added to it under the key, and what's named.
  var mistakes = List<(Text, Text, Text)>()
  for wrong in ["null", "-1", "0.0001", "1e99", "true", `"x"`] {
    mistakes.push(("trailheads", wrong, ""))
    for (field, value) in parts {
      comma = if value.ends_with(",") { "," } else { "" }
      mistakes.push(("camps", camp.replace(value, wrong + comma), field))
    }
  }

  for (original, replacement, field) in [
    (`"km": 1,`, "", ".km"),
    (`"capacity": 2,`, "", ".capacity"),
    (`"km": 1,`, `"km": 1, "km": 1,`, ".km"),
    (`"km"`, `"how far?"`, ".how far?"),
    (`"last"`, `"end"`, ".closures[0].end"),
    ("07-12", "07-32", ".nightly_capacity.2027-07-32"),
  ] {
    mistakes.push(("camps", camp.replace(original, replacement), field))
  }

  mistakes.push(("camps", "{camp}, {key}: {camp}", ""))
  mistakes.push(("trailheads", "1, {key}: 1", ""))
  with_tool(() => {
    for (part, value, field) in mistakes {
      edited = example.on_one_line().adding("\"{part}\": \{", ["{key}: {value}"])
      expect edited.run() == refusal("\"trail.{part}.{name}{field}\": {json_reason(edited.text)}")
    }
  })
}

fn json_reason(input: [u8]) -> Text {
  _ = json.decode_strict<Input>(input) catch e { return "{e.reason}" }
  panic("the input has a mistake")
}

test "a closure has to share a night with the season" with scenarios {
  with_tool(() => {
    expect example.replacing(
      `"2027-07-01", "last": "2027-07-10"`,
      `"2026-07-01", "last": "2026-07-10"`,
    ).run() == refusal(`camp "Dipper Lake": the closure from 2026-07-01 has no night in the season`)
    autumn = `{"first": "2027-09-16", "last": "2027-10-31"}`
    expect example.adding(`"km": 11,`, [`"closures": [` + autumn + "]"]).run()
      == refusal(`camp "Alder Flat": the closure from 2027-09-16 has no night in the season`)
    winters =
      `{"first": "2026-11-01", "last": "2027-07-01"}, {"first": "2027-09-15", "last": "2028-05-31"}`
    expect example.adding(`"km": 11,`, [`"closures": [` + winters + "]"]).run() == usual_draw()
  })
}

test "a nightly capacity outside the season has to be for a crew at that camp" with scenarios {
  with_tool(() => {
    june = example.adding(`"nightly_capacity": {`, [`"2027-06-30": 8`])
    elsewhere = crew_line("Saws", 2, "Alder Flat", "2027-06-28", "2027-06-30")
    expect june.adding(`"crew_plans": [`, [elsewhere]).run() == refusal(
      `camp "Birch Creek": the capacity for 2027-06-30 is outside the season, with no crew there`
    )
    there = crew_line("Saws", 8, "Birch Creek", "2027-06-30", "2027-06-30")
    expect june.adding(`"crew_plans": [`, [there]).run() == usual_draw()
  })
}

test "a crew line has to have a night in a year of the season" with scenarios {
  with_tool(() => {
    expect example.replacing(
      `"2027-07-09", "last": "2027-07-11"`,
      `"2026-07-09", "last": "2026-07-11"`,
    ).run()
      == refusal(
        `crew "Bridge repair": the stay from 2026-07-09 has no night in any year of the season`
      )
    run = example.adding(`"crew_plans": [`, [
      crew_line("Snow", 2, "Alder Flat", "2026-12-20", "2027-01-01"),
      crew_line("Roof", 2, "Alder Flat", "2027-12-31", "2028-01-10"),
      crew_line("Warden", 1, "Dipper Lake", "2027-07-12", "2027-07-12"),
    ]).run()
    stdout = """
      1. A-3, party of 3: unsuccessful
        choice 1, defeated by 2027-07-12: Birch Creek has too little room
      2. A-1, party of 4: unsuccessful
        choice 1, defeated by 2027-07-12: Dipper Lake has too little room
      3. A-2, party of 2: granted
        choice 1, defeated by 2027-07-08: Dipper Lake is closed
        choice 2, 1 day later, from South Gate
          2027-07-11  11 km to Alder Flat
          2027-07-12  15 km to Cedar Pass
          2027-07-13  12.2 km to Dipper Lake
          next day    13.8 km to North Gate
      A-4: set aside, as bo entered on A-1
      1 granted, 2 unsuccessful, 1 set aside

      """
    expect run == CommandResult { stdout }
  })
}

test "a repeated crew line takes its room again" with scenarios {
  with_tool(() => {
    bridge = `{"crew": "Bridge repair", "size": 5,`
    saws = crew_line("Saws", 2, "Cedar Pass", "2027-07-09", "2027-07-11")
    expect example.replacing(bridge, saws + `, {"crew": "Saws", "size": 2,`).run() == usual_draw()

    // One such line leaves room for A-1 at Cedar Pass.
    once = example.replacing(bridge, `{"crew": "Saws", "size": 2,`).run()
    expect once.exit_code == 0 and not once.stdout.contains("in place of Cedar Pass")
  })
}

test "an empty party or application, or a negative distance, is refused" with scenarios {
  with_tool(() => {
    expect example.replacing(`"size": 5`, `"size": 0`).run()
      == refusal(`"crew_plans[0].size": must be at least 1`)
    expect example.replacing(`["cy"]`, "[]").run()
      == refusal(`"applications[1].people": an application needs at least one person`)
    expect example.replacing(`"max_daily_km": 16`, `"max_daily_km": -0.001`).run()
      == refusal(`"applications[1].max_daily_km": must be at least 0`)
    no_trips = `{"id": "A-0", "people": ["hal"], "party_size": 1, "max_daily_km": 9, "trips": []}`
    expect example.adding(`"applications": [`, [no_trips]).run()
      == refusal(`"applications[0].trips": an application needs at least one trip`)
  })
}

test "an application that leaves out its losses has none" {
  expect json.decode_strict<Input>(example.text).applications.map(party => party.earlier_losses)
    == [2, 0, 0, 0]
}

test "a missing file or seed exits with 2" with scenarios {
  with_tool(() => {
    expect run_command("--seed spring x")
      == CommandResult { exit_code: 2, stderr: "permit-draw: \"x\": no such file or folder\n" }
    expect run_command("season.json").exit_code == 2
    expect run_command("--seed '' season.json").exit_code == 2
  })
}

test "a name can't add a line to the report" with scenarios {
  with_tool(() => {
    printed = example.replacing(`"A-4"`, `"A-4\n4. A-5"`).run().stdout
    expect printed.lines().size == usual_draw().stdout.lines().size
  })
}

test "damaged input is drawn or refused, and never panics" (position: u16, new_byte: u8) {
  var damaged = copy example.text.bytes
  damaged[Int(position) % damaged.size] = new_byte
  input = json.decode_strict<Input>(damaged) catch _ { return }
  results = permits.draw(input, "spring") catch _ { return }
  expect results.drawn.size + results.set_aside.size == input.applications.size
}

// Each NAME.json in these folders is an input, and NAME.txt is what the command prints for it.
const draw_examples = embed "../examples/draws/"
const update_examples = embed "../examples/updates/"
const refusal_examples = embed "../examples/refusals/"

fn example_file(file: Str) -> Text {
  for (name, contents) in draw_examples[..] + update_examples + refusal_examples {
    if name == file { return contents.utf8_lossy() }
  }

  panic("there's such a file")
}

test "each example prints what's beside it" with scenarios {
  name = each(
    "third_choice",
    "layover_as_json",
    "cancellations",
    "too_late",
    "late_applications",
    "revoked",
    "revoked_twice",
    "on_the_trail",
    "as_json",
    "smaller_party",
    "larger_party",
    "changed_while_waiting",
    "change_as_json",
    "dropped_applies_again",
    "changed_then_revoked",
    "blank_characters",
    "curly_apostrophes",
    "earliest_and_latest",
  )
  arguments = if name.ends_with("as_json") { "--seed spring --json" } else { "--seed spring" }
  with_tool(() => {
    expect run_command(arguments, input: example_file("{name}.json"))
      == CommandResult { stdout: example_file("{name}.txt") }
  })
}

test "of an example's mistakes, the first in order is named" with scenarios {
  name = each(
    "crew_before_dates",
    "growth_before_unknown_id",
    "growth_on_first_night",
    "person_before_growth",
  )
  with_tool(() => {
    expect run_command("--seed spring", input: example_file("{name}.json"))
      == CommandResult { exit_code: 1, stderr: example_file("{name}.txt") }
  })
}

test "an empty list of updates changes nothing that's printed" with scenarios {
  with_tool(() => {
    expect example.with_updates([]).run() == usual_draw()
    expect example.with_updates([]).run("--json") == run_command("--seed spring --json season.json")
    expect not example.with_updates([]).run("--json").stdout.contains("after_draw")
  })
}

test "the earliest mistake in an update stops the run, and says which update" with scenarios {
  with_tool(() => {
    first = cancel_line("2027-06-01", "A-1")
    expect example.with_updates([first, cancel_line("2027-06-02", "A-1")]).run()
      == refusal(`update 2: application "A-1" neither holds a permit nor is waiting`)
    expect example.with_updates([
      first,
      late_line("2027-06-03", "L-1", "Alder Flat"),
      cancel_line("2027-06-02", "A-2"),
      cancel_line("2027-06-04", "Z"),
    ]).run() == refusal("update 3: 2027-06-02 is before the previous update's date, 2027-06-03")
    expect example.with_updates([cancel_line("2027-09-16", "A-1")]).run()
      == refusal("update 1: 2027-09-16 is after the season's last night")
    expect example.with_updates([first, late_line("2027-06-01", "A-4", "Alder Flat")]).run()
      == refusal(`update 2: two applications have the id "A-4"`)
    expect example.with_updates([late_line("2027-06-01", "L-1", "Fir")]).run()
      == refusal(`update 1: application "L-1": there's no camp "Fir"`)
    expect example.with_updates([closure_line("2027-06-01", "Fir", "2027-07-01", "2027-07-02")])
        .run()
      == refusal(`update 1: there's no camp "Fir" to close`)
    expect example.with_updates([
      closure_line("2027-06-01", "Alder Flat", "2027-06-01", "2027-06-30"),
    ]).run()
      == refusal(
        `update 1: camp "Alder Flat": the closure from 2027-06-01 has no night in the season`
      )
    expect example.with_updates([
      closure_line("2027-06-01", "Alder Flat", "2026-07-01", "2026-07-02"),
    ]).run()
      == refusal(
        `update 1: camp "Alder Flat": the closure from 2026-07-01 to 2026-07-02 `
          + "ended before the update's date, 2027-06-01"
      )
  })
}

test "a closure that ended before its update's date is refused" with scenarios {
  on = each("2027-07-12", "2027-08-01")
  with_tool(() => {
    expect example.with_updates([closure_line(on, "Birch Creek", "2027-07-10", "2027-07-11")]).run()
      == refusal(
        `update 1: camp "Birch Creek": the closure from 2027-07-10 to 2027-07-11 `
          + "ended before the update's date, {on}"
      )
  })
}

test "an update more than 270 days before the season is refused" with scenarios {
  on = each("2026-07-11", "2026-10-03")
  update = each(
    closure_line(on, "Birch Creek", "2027-07-11", "2027-07-11"),
    cancel_line(on, "A-3"),
    late_line(on, "L-1", "Alder Flat"),
    change_line(on, "A-1", ["ann"], 1),
  )
  with_tool(() => {
    expect example.with_updates([update]).run()
      == refusal("update 1: {on} is more than 270 days before the season's first night")
  })
}

test "an update of no kind, or of several, is malformed" with scenarios {
  with_tool(() => {
    (late, closure) = (
      late_line("2027-06-01", "L-1", "Alder Flat"),
      closure_line("2027-06-01", "Alder Flat", "2027-07-01", "2027-07-02"),
    )
    malformed: List<Text> = [
      `{"on": "2027-06-01"}`,
      `{"on": "2027-06-01", "cancel": null}`,
      late.replace(`"on"`, `"cancel": "A-1", "on"`),
      closure.replace(`"on"`, `"cancel": "A-1", "on"`),
      change_line("2027-06-01", "A-1", ["ann"], 1).replace(`"on"`, `"cancel": "A-1", "on"`),
      late.trim_suffix("}") + closure.replace(`{"on":"2027-06-01"`, ""),
    ]
    for update in malformed {
      expect example.with_updates([update]).run() == refusal(
        `"updates[0]": an update needs exactly one of cancel, application, closure and change`
      )
    }
  })
}

test "a change's mistake stops the run, and says what's wrong" with scenarios {
  with_tool(() => {
    expect example.with_updates([
      cancel_line("2027-06-01", "A-1"),
      change_line("2027-06-02", "A-1", ["bo"], 1),
    ]).run() == refusal(`update 2: application "A-1" neither holds a permit nor is waiting`)
    expect example.with_updates([change_line("2027-06-01", "A-1", ["ann", "Cy"], 4)]).run()
      == refusal(`update 1: application "A-1" can't list "Cy", who is on application "A-2"`)
    expect example.with_updates([change_line("2027-06-01", "A-1", ["ann"], 5)]).run() == refusal(
      `update 1: application "A-1" can't grow, as "Birch Creek" has too little room on 2027-07-11`
    )
    expect example.with_updates([change_line("2027-07-10", "A-1", ["ann"], 5)]).run()
      == refusal(`update 1: application "A-1" can't grow, as 2027-07-10 can no longer be booked`)
  })
}

test "a change needs all three fields, in the form that they have in an application"
    with scenarios {
  with_tool(() => {
    expect example.with_updates([change_line("2027-06-01", "A-1", ["bo", "flo", "gus"], 2)]).run()
      == refusal(`"updates[0].change": more people are listed than the party's size`)
    expect example.with_updates([change_line("2027-06-01", "A-1", [], 2)]).run()
      == refusal(`"updates[0].change.people": an application needs at least one person`)
    expect example.with_updates([change_line("2027-06-01", "A-1", [" "], 2)]).run()
      == refusal(`"updates[0].change.people[0]": a person can't be blank`)
    expect example.with_updates([change_line("2027-06-01", "A-1", ["bo"], 0)]).run()
      == refusal(`"updates[0].change.party_size": must be at least 1`)

    whole = change_line("2027-06-01", "A-1", ["bo"], 2)
    for (field, text) in [
      ("id", `"id":"A-1",`),
      ("people", `"people":["bo"],`),
      ("party_size", `,"party_size":2`),
    ] {
      expect example.with_updates([whole.replace(text, "")]).run()
        == refusal("\"updates[0].change.{field}\": is needed")
    }
  })
}

test "a late application's id can't add a line to the report" with scenarios {
  with_tool(() => {
    expect example.with_updates([late_line("2027-06-01", "L\nA-1: revoked", "Alder Flat")])
        .run().stdout
        .lines().size
      == example.with_updates([late_line("2027-06-01", "L", "Alder Flat")])
        .run().stdout
        .lines().size
  })
}

test "damaged updates are applied or refused, and never panic" (position: u16, new_byte: u8) {
  var damaged = example_file(
    each("late_applications.json", "revoked.json", "changed_while_waiting.json")
  ).into_bytes()
  damaged[Int(position) % damaged.size] = new_byte
  input = json.decode_strict<Input>(damaged) catch _ { return }
  results = permits.draw(input, "spring") catch _ { return }
  expect results.after_draw?.updates.size == input.updates.size
}
