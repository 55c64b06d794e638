// The library's entry point: `draw` takes a season's input, and returns who won what.
import json { Json }
import ./allocation { Outcome, allocate }
import ./application { Application, check_applications }
import ./crews { CrewStay, reserve_crews }
import ./entries { SetAside, admit }
import ./lottery { draw_order }
import ./trail { Trail }

pub data Input is Json {
  trail: Trail,
  crew_plans: List<CrewStay> = [],
  applications: List<Application>,  // in the order that they were received
}

pub data Results is Json {
  drawn: List<Outcome>,       // in the order of the draw
  set_aside: List<SetAside>,  // in the order that they were received
}

// The same input and seed always give the same results. Fails with a Problem if the input has a
// mistake.
pub fn draw(input: Input, seed: Str) -> Results {
  check_applications(input.trail, input.applications)
  booked = reserve_crews(input.trail, input.crew_plans)
  entries = admit(input.applications)
  drawn = allocate(input.trail, booked, draw_order(entries.entered, seed))
  Results { drawn, set_aside: entries.set_aside }
}
