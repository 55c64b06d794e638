// How the command reads updates, and what it says of their mistakes.
import server/scenarios { run_command }
import ../main { with_tool }
import ./example { cancel_line, change_line, closure_line, example, late_line, refusal, usual_draw }

test "an empty list of updates changes nothing that's printed" with scenarios {
  with_tool(() => {
    expect example.with_updates([]).run() == usual_draw()
    expect example.with_updates([]).run("--json") == run_command("--seed spring --json season.json")
    expect not example.with_updates([]).run("--json").stdout.contains("after_draw")
  })
}

test "the earliest mistake in an update stops the run, and says which update" with scenarios {
  with_tool(() => {
    first = cancel_line("2027-06-01", "A-1")
    expect example.with_updates([first, cancel_line("2027-06-02", "A-1")]).run()
      == refusal(`update 2: application "A-1" neither holds a permit nor is waiting`)
    expect example.with_updates([
      first,
      late_line("2027-06-03", "L-1", "Alder Flat"),
      cancel_line("2027-06-02", "A-2"),
      cancel_line("2027-06-04", "Z"),
    ]).run() == refusal("update 3: 2027-06-02 is before the previous update's date, 2027-06-03")
    expect example.with_updates([cancel_line("2027-09-16", "A-1")]).run()
      == refusal("update 1: 2027-09-16 is after the season's last night")
    expect example.with_updates([first, late_line("2027-06-01", "A-4", "Alder Flat")]).run()
      == refusal(`update 2: two applications have the id "A-4"`)
    expect example.with_updates([late_line("2027-06-01", "L-1", "Fir")]).run()
      == refusal(`update 1: application "L-1": there's no camp "Fir"`)

    unknown = closure_line("2027-06-01", "Fir", "2027-07-01", "2027-07-02")
    expect example.with_updates([unknown]).run()
      == refusal(`update 1: there's no camp "Fir" to close`)
    june = closure_line("2027-06-01", "Alder Flat", "2027-06-01", "2027-06-30")
    expect example.with_updates([june]).run() == refusal(
      `update 1: camp "Alder Flat": the closure from 2027-06-01 has no night in the season`
    )
    last_year = closure_line("2027-06-01", "Alder Flat", "2026-07-01", "2026-07-02")
    expect example.with_updates([last_year]).run() == refusal(
      `update 1: camp "Alder Flat": the closure from 2026-07-01 to 2026-07-02 `
        + "ended before the update's date, 2027-06-01"
    )
  })
}

test "a closure that ended before its update's date is refused" with scenarios {
  on = each("2027-07-12", "2027-08-01")
  with_tool(() => {
    expect example.with_updates([closure_line(on, "Birch Creek", "2027-07-10", "2027-07-11")]).run()
      == refusal(
        `update 1: camp "Birch Creek": the closure from 2027-07-10 to 2027-07-11 `
          + "ended before the update's date, {on}"
      )
  })
}

test "an update more than 270 days before the season is refused" with scenarios {
  on = each("2026-07-11", "2026-10-03")
  update = each(
    closure_line(on, "Birch Creek", "2027-07-11", "2027-07-11"),
    cancel_line(on, "A-3"),
    late_line(on, "L-1", "Alder Flat"),
    change_line(on, "A-1", ["ann"], 1),
  )
  with_tool(() => {
    expect example.with_updates([update]).run()
      == refusal("update 1: {on} is more than 270 days before the season's first night")
  })
}

test "an update of no kind, or of several, is malformed" with scenarios {
  with_tool(() => {
    (late, closure) = (
      late_line("2027-06-01", "L-1", "Alder Flat"),
      closure_line("2027-06-01", "Alder Flat", "2027-07-01", "2027-07-02"),
    )
    malformed: List<Text> = [
      `{"on": "2027-06-01"}`,
      `{"on": "2027-06-01", "cancel": null}`,
      late.replace(`"on"`, `"cancel": "A-1", "on"`),
      closure.replace(`"on"`, `"cancel": "A-1", "on"`),
      change_line("2027-06-01", "A-1", ["ann"], 1).replace(`"on"`, `"cancel": "A-1", "on"`),
      late.trim_suffix("}") + closure.replace(`{"on":"2027-06-01"`, ""),
    ]
    for update in malformed {
      expect example.with_updates([update]).run() == refusal(
        `"updates[0]": an update needs exactly one of cancel, application, closure and change`
      )
    }
  })
}

test "a change's mistake stops the run, and says what's wrong" with scenarios {
  with_tool(() => {
    expect example.with_updates([
      cancel_line("2027-06-01", "A-1"),
      change_line("2027-06-02", "A-1", ["bo"], 1),
    ]).run() == refusal(`update 2: application "A-1" neither holds a permit nor is waiting`)
    expect example.with_updates([change_line("2027-06-01", "A-1", ["ann", "Cy"], 4)]).run()
      == refusal(`update 1: application "A-1" can't list "Cy", who is on application "A-2"`)
    expect example.with_updates([change_line("2027-06-01", "A-1", ["ann"], 5)]).run() == refusal(
      `update 1: application "A-1" can't grow, as "Birch Creek" has too little room on 2027-07-11`
    )
    expect example.with_updates([change_line("2027-07-10", "A-1", ["ann"], 5)]).run()
      == refusal(`update 1: application "A-1" can't grow, as 2027-07-10 can no longer be booked`)
  })
}

test "a change needs all three fields, in the form that they have in an application"
    with scenarios {
  with_tool(() => {
    expect example.with_updates([change_line("2027-06-01", "A-1", ["bo", "flo", "gus"], 2)]).run()
      == refusal(`"updates[0].change": more people are listed than the party's size`)
    expect example.with_updates([change_line("2027-06-01", "A-1", [], 2)]).run()
      == refusal(`"updates[0].change.people": an application needs at least one person`)
    expect example.with_updates([change_line("2027-06-01", "A-1", [" "], 2)]).run()
      == refusal(`"updates[0].change.people[0]": a person can't be blank`)
    expect example.with_updates([change_line("2027-06-01", "A-1", ["bo"], 0)]).run()
      == refusal(`"updates[0].change.party_size": must be at least 1`)

    whole = change_line("2027-06-01", "A-1", ["bo"], 2)
    for (field, text) in [
      ("id", `"id":"A-1",`),
      ("people", `"people":["bo"],`),
      ("party_size", `,"party_size":2`),
    ] {
      expect example.with_updates([whole.replace(text, "")]).run()
        == refusal("\"updates[0].change.{field}\": is needed")
    }
  })
}

test "a late application's id can't add a line to the report" with scenarios {
  with_tool(() => {
    forged = example.with_updates([late_line("2027-06-01", "L\nA-1: revoked", "Alder Flat")]).run()
    plain = example.with_updates([late_line("2027-06-01", "L", "Alder Flat")]).run()
    expect forged.stdout.lines().size == plain.stdout.lines().size
  })
}
