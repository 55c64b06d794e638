// examples/season.json, and the one way for a test to edit it and run the command on it.
import json
import server/scenarios { CommandResult, run_command }
import ../../permits { Trip }
import ../samples { party_of, trip_from }

const example_json: [u8] = embed "../../examples/season.json"
const example_report: [u8] = embed "../../examples/season.txt"

pub data Example { text: Text }

pub const example = Example { text: example_json.utf8_lossy() }

// Every edit is made by this, so none can miss its mark and leave the example as it was.
pub fn Example.replacing(self, original: Str, replacement: Str) -> Example {
  if not @text.contains(original) { panic("the example has no {original}") }
  Example { text: @text.replace(original, replacement) }
}

// Adds items or fields to a list or an object, just after the text `after`.
pub fn Example.adding(self, after: Str, items: [Text]) -> Example {
  @replacing(after, after + items.map(item => "{item},").join(""))
}

pub fn Example.with_updates(self, updates: [Text]) -> Example {
  @replacing(`"crew_plans":`, `"updates": [` + updates.join(",") + `], "crew_plans":`)
}

pub fn Example.on_one_line(self) -> Example { @replacing("\n", " ") }

pub fn Example.run(self, options: Str = "") -> CommandResult {
  run_command("--seed spring {options}", input: @text)
}

// What the example prints when it hasn't been edited.
pub fn usual_draw() -> CommandResult { CommandResult { stdout: example_report.utf8_lossy() } }

pub fn refusal(message: Str) -> CommandResult {
  CommandResult { exit_code: 1, stderr: "permit-draw: {message}\n" }
}

// The rest write a line to add to the example.

pub fn crew_line(crew: Str, size: Int, camp: Str, first: Str, last: Str) -> Text {
  nights = json.object().put("first", first).put("last", last).finish()
  "\{\"crew\": \"{crew}\", \"size\": {size}, \"camp\": \"{camp}\", \"nights\": {nights}}"
}

pub fn cancel_line(on: Str, id: Str) -> Text {
  json.object().put("on", on).put("cancel", id).finish()
}

pub fn late_line(on: Str, id: Str, camp: Str) -> Text {
  trip = Trip { ..trip_from(20, [camp]), start: "South Gate", finish: "South Gate" }
  json.object().put("on", on).put("application", party_of(id, 1, [trip])).finish()
}

pub fn closure_line(on: Str, camp: Str, first: Str, last: Str) -> Text {
  nights = json.object().put("first", first).put("last", last)
  closure = json.object().put("camp", camp).object("nights", nights)
  json.object().put("on", on).object("closure", closure).finish()
}

pub fn change_line(on: Str, id: Str, people: List<Text>, party_size: Int) -> Text {
  change = json.object().put("id", id).put("people", people).put("party_size", party_size)
  json.object().put("on", on).object("change", change).finish()
}
