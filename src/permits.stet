// The library's entry point: `draw` takes a season's input, and returns who won what.
import json { Json }
import time { Date }
import ./allocation { Outcome, allocate }
import ./application { Application, check_applications }
import ./crews { CrewStay, reserve_crews }
import ./entries { SetAside, admit }
import ./lottery { draw_order }
import ./rules { answers, crew_count, hiker_count }
import ./trail { Trail }

pub data Input is Json {
  trail: Trail,
  crew_plans: List<CrewStay> = [],
  applications: List<Application>,  // in the order that they were received
}

pub data Results is Json {
  drawn: List<Outcome>,       // in the order of the draw
  set_aside: List<SetAside>,  // in the order that they were received
}

// The same input and seed always give the same results. Fails with a Problem if the input has a
// mistake.
pub fn draw(input: Input, seed: Str) -> Results {
  // No camp exceeds its capacity, with every crew that was planned there counted in full.
  claim if succeeds {
    every name, camp in input.trail.camps {
      every night: Date {
        crew_count(input.crew_plans, name, night) + hiker_count(result.drawn, name, night)
          <= camp.capacity_on(night)
      }
    }
  }

  // A party gets every night of one of its trips or none, at open camps. If the trip is altered,
  // that was permitted, and no day is over the party's limit.
  claim if succeeds {
    every outcome in result.drawn {
      any party in input.applications { answers(input.trail, party, outcome) }
    }
  }

  check_applications(input.trail, input.applications)
  booked = reserve_crews(input.trail, input.crew_plans)
  entries = admit(input.applications)
  drawn = allocate(input.trail, booked, draw_order(entries.entered, seed))
  Results { drawn, set_aside: entries.set_aside }
}
