// What the command says of a mistake in the draw's input.
import json
import server/scenarios
import ../main { with_tool }
import ../../permits { Input, draw }
import ./example { example, refusal }

test "a mistake in the input exits with 1, and says where it is" with scenarios {
  with_tool(() => {
    expect example.replacing(`"size": 5`, `"size": 7`).run()
      == refusal(`crew "Bridge repair": "Cedar Pass" has too little room on 2027-07-09`)
    expect example.replacing(`["Dipper Lake"]`, `["Diper Lake"]`).run()
      == refusal(`application "A-2": there's no camp "Diper Lake"`)
    expect example.replacing(`"camp": "Cedar Pass"`, `"camp": "Cedar"`).run()
      == refusal(`crew "Bridge repair": there's no camp "Cedar"`)
    expect example.replacing(`"North Gate":`, `"North":`).run()
      == refusal(`application "A-1": there's no trailhead "North Gate"`)
    expect example.replacing(`"A-4"`, `"A-2"`).run()
      == refusal(`two applications have the id "A-2"`)
    expect example.replacing(`["Dipper Lake"]`, "[]").run()
      == refusal(`"applications[1].trips[0].camps": a trip needs at least one night`)
    expect example.replacing(`"party_size": 4`, `"party_size": 1`).run()
      == refusal(`"applications[0]": more people are listed than the party's size`)
    expect example.replacing(`"ann"`, `" "`).run()
      == refusal(`"applications[0].people[0]": a person can't be blank`)
    expect example.replacing(`"ann"`, `"\u200b"`).run()
      == refusal(`"applications[0].people[0]": a person can't be blank`)
    expect example.replacing(`"ann"`, `"\u2800"`).run()
      == refusal(`"applications[0].people[0]": a person can't be blank`)
    expect example.replacing(`"2027-07-10", "camps"`, `"9999-12-31", "camps"`).run()
      == refusal(`"applications[0].trips[0]": the trip ends after the year 9999`)
    expect example.replacing(`"Birch Creek": {`, `"Alder Flat": {`).run()
      == refusal(`"trail.camps.Alder Flat, line 7": appears twice`)
    expect example.replacing("closures", "closure").run() == refusal(
      `"trail.camps.Dipper Lake.closure": line 9: closure isn't allowed here. Did you mean closures?`
    )
  })
}

test "an empty party or application, or a negative distance, is refused" with scenarios {
  with_tool(() => {
    expect example.replacing(`"size": 5`, `"size": 0`).run()
      == refusal(`"crew_plans[0].size": must be at least 1`)
    expect example.replacing(`["cy"]`, "[]").run()
      == refusal(`"applications[1].people": an application needs at least one person`)
    expect example.replacing(`"max_daily_km": 16`, `"max_daily_km": -0.001`).run()
      == refusal(`"applications[1].max_daily_km": must be at least 0`)
    no_trips = `{"id": "A-0", "people": ["hal"], "party_size": 1, "max_daily_km": 9, "trips": []}`
    expect example.adding(`"applications": [`, [no_trips]).run()
      == refusal(`"applications[0].trips": an application needs at least one trip`)
  })
}

test "a mistake in a camp names the camp, in a file that's all on one line" with scenarios {
  one_line = example.on_one_line()
  backward = `"closures": [{"first": "2027-07-20", "last": "2027-07-10"}]`
  twice = `"Cedar Pass": {"km": 23, "capacity": 2}`
  with_tool(() => {
    expect one_line.adding(`"km": 19.5,`, [backward]).run()
      == refusal(`"trail.camps.Birch Creek.closures[0]": the first night is after the last`)
    expect one_line.adding(`"camps": {`, [twice]).run()
      == refusal(`"trail.camps.Cedar Pass": appears twice`)
  })
}

test "whatever is wrong with a camp or a trailhead, the message says which, and where in it"
    with scenarios {
  (name, key) = each(
    ("Fir Hollow", `"Fir Hollow"`),
    ("Mt. Elm [2] *, line 1", `"Mt. Elm [2] *, line 1"`),
    ("Été 李", `"Été 李"`),
    ("Été", `"\u00c9t\u00e9"`),
  )
  camp = `{"km": 1, "capacity": 2, "nightly_capacity": {"2027-07-12": 3}, `
    + `"closures": [{"first": "2027-07-04", "last": "2027-07-05"}]}`
  parts = [
    ("", camp),
    (".km", "1,"),
    (".capacity", "2,"),
    (".nightly_capacity", `{"2027-07-12": 3}`),
    (".nightly_capacity.2027-07-12", "3"),
    (".closures", `[{"first": "2027-07-04", "last": "2027-07-05"}]`),
    (".closures[0]", `{"first": "2027-07-04", "last": "2027-07-05"}`),
    (".closures[0].first", `"2027-07-04"`),
    (".closures[0].last", `"2027-07-05"`),
  ]

  // Each is a part of the trail, the value that's added to it under the key, and what's named.
  var mistakes = List<(Text, Text, Text)>()
  for wrong in ["null", "-1", "0.0001", "1e99", "true", `"x"`] {
    mistakes.push(("trailheads", wrong, ""))
    for (field, value) in parts {
      comma = if value.ends_with(",") { "," } else { "" }
      mistakes.push(("camps", camp.replace(value, wrong + comma), field))
    }
  }

  for (original, replacement, field) in [
    (`"km": 1,`, "", ".km"),
    (`"capacity": 2,`, "", ".capacity"),
    (`"km": 1,`, `"km": 1, "km": 1,`, ".km"),
    (`"km"`, `"how far?"`, ".how far?"),
    (`"last"`, `"end"`, ".closures[0].end"),
    ("07-12", "07-32", ".nightly_capacity.2027-07-32"),
  ] {
    mistakes.push(("camps", camp.replace(original, replacement), field))
  }

  mistakes.push(("camps", "{camp}, {key}: {camp}", ""))
  mistakes.push(("trailheads", "1, {key}: 1", ""))
  with_tool(() => {
    for (part, value, field) in mistakes {
      edited = example.on_one_line().adding("\"{part}\": \{", ["{key}: {value}"])
      expect edited.run() == refusal("\"trail.{part}.{name}{field}\": {json_reason(edited.text)}")
    }
  })
}

fn json_reason(input: [u8]) -> Text {
  _ = json.decode_strict<Input>(input) catch e { return "{e.reason}" }
  panic("the input has a mistake")
}

test "damaged input is drawn or refused, and never panics" (position: u16, new_byte: u8) {
  var damaged = copy example.text.bytes
  damaged[Int(position) % damaged.size] = new_byte
  input = json.decode_strict<Input>(damaged) catch _ { return }
  results = draw(input, "spring") catch _ { return }
  expect results.drawn.size + results.set_aside.size == input.applications.size
}
