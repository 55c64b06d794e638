// The dates of closures, capacities and crew lines that the command accepts, and those it refuses.
import server/scenarios { CommandResult }
import ../main { with_tool }
import ./example { crew_line, example, refusal, usual_draw }

test "a closure has to share a night with the season" with scenarios {
  with_tool(() => {
    expect example.replacing(
      `"2027-07-01", "last": "2027-07-10"`,
      `"2026-07-01", "last": "2026-07-10"`,
    ).run() == refusal(`camp "Dipper Lake": the closure from 2026-07-01 has no night in the season`)
    autumn = `{"first": "2027-09-16", "last": "2027-10-31"}`
    expect example.adding(`"km": 11,`, [`"closures": [` + autumn + "]"]).run()
      == refusal(`camp "Alder Flat": the closure from 2027-09-16 has no night in the season`)
    winters =
      `{"first": "2026-11-01", "last": "2027-07-01"}, {"first": "2027-09-15", "last": "2028-05-31"}`
    expect example.adding(`"km": 11,`, [`"closures": [` + winters + "]"]).run() == usual_draw()
  })
}

test "a nightly capacity outside the season has to be for a crew at that camp" with scenarios {
  with_tool(() => {
    june = example.adding(`"nightly_capacity": {`, [`"2027-06-30": 8`])
    elsewhere = crew_line("Saws", 2, "Alder Flat", "2027-06-28", "2027-06-30")
    expect june.adding(`"crew_plans": [`, [elsewhere]).run() == refusal(
      `camp "Birch Creek": the capacity for 2027-06-30 is outside the season, with no crew there`
    )
    there = crew_line("Saws", 8, "Birch Creek", "2027-06-30", "2027-06-30")
    expect june.adding(`"crew_plans": [`, [there]).run() == usual_draw()
  })
}

test "a crew line has to have a night in a year of the season" with scenarios {
  with_tool(() => {
    expect example.replacing(
      `"2027-07-09", "last": "2027-07-11"`,
      `"2026-07-09", "last": "2026-07-11"`,
    ).run()
      == refusal(
        `crew "Bridge repair": the stay from 2026-07-09 has no night in any year of the season`
      )
    run = example.adding(`"crew_plans": [`, [
      crew_line("Snow", 2, "Alder Flat", "2026-12-20", "2027-01-01"),
      crew_line("Roof", 2, "Alder Flat", "2027-12-31", "2028-01-10"),
      crew_line("Warden", 1, "Dipper Lake", "2027-07-12", "2027-07-12"),
    ]).run()
    stdout = """
      1. A-3, party of 3: unsuccessful
        choice 1, defeated by 2027-07-12: Birch Creek has too little room
      2. A-1, party of 4: unsuccessful
        choice 1, defeated by 2027-07-12: Dipper Lake has too little room
      3. A-2, party of 2: granted
        choice 1, defeated by 2027-07-08: Dipper Lake is closed
        choice 2, 1 day later, from South Gate
          2027-07-11  11 km to Alder Flat
          2027-07-12  15 km to Cedar Pass
          2027-07-13  12.2 km to Dipper Lake
          next day    13.8 km to North Gate
      A-4: set aside, as bo entered on A-1
      1 granted, 2 unsuccessful, 1 set aside

      """
    expect run == CommandResult { stdout }
  })
}

test "a repeated crew line takes its room again" with scenarios {
  with_tool(() => {
    bridge = `{"crew": "Bridge repair", "size": 5,`
    saws = crew_line("Saws", 2, "Cedar Pass", "2027-07-09", "2027-07-11")
    expect example.replacing(bridge, saws + `, {"crew": "Saws", "size": 2,`).run() == usual_draw()

    // One such line leaves room for A-1 at Cedar Pass.
    once = example.replacing(bridge, `{"crew": "Saws", "size": 2,`).run()
    expect once.exit_code == 0 and not once.stdout.contains("in place of Cedar Pass")
  })
}
