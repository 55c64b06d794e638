// A small input needs little memory, however long its runs of nights or its texts are.
import random
import tasks
import ../generators { random_input }
import ../model { model_draw }
import ../../permits {
  Application, Closure, CrewStay, Input, Nights, Person, Results, Update, draw,
}
import ../samples { first_date, july, last_date, party_of, sample_trail, trip_from }

// Each input that's given to this is under a megabyte. The test fails if its draw needs 64.
fn draw_in_little_memory(input: Input) -> Results {
  tasks.isolated(limits: tasks.Limits { memory: 64 << 20 }, () => draw(input, "spring"))
}

test "a crew may stay until the end of the calendar" {
  forever_on = Nights { first: july(2), last: last_date() }
  input = Input {
    trail: sample_trail(),
    crew_plans: [CrewStay { crew: "Caretakers", size: 3, camp: "Alder", nights: forever_on }],
    applications: [party_of("a", 2, [trip_from(20, ["Alder"]), trip_from(1, ["Alder"])])],
  }

  outcome = draw_in_little_memory(input).drawn[0]
  expect outcome.defeats.map(defeat => defeat.obstacle) == [:full]
  expect outcome.permit is not none
}

test "an update may close a camp for the whole calendar" {
  closure = Closure { camp: "Alder", nights: Nights { first: first_date(), last: last_date() } }
  input = Input {
    trail: sample_trail(),
    applications: [party_of("a", 2, [trip_from(20, ["Alder"])])],
    updates: [Update { on: july(1), closure }],
  }

  expect draw_in_little_memory(input).after_draw?.waiting == ["a"]
}

test "a run of nights takes no more memory for being long" (input_seed: u32, stretched: u32) {
  var input = random_input(input_seed), rng = random.new(stretched)
  input.trail.season = stretch(edit rng, input.trail.season)
  for edit stay in input.crew_plans { stay.nights = stretch(edit rng, stay.nights) }
  for _, edit camp in input.trail.camps {
    for edit closure in camp.closures { closure = stretch(edit rng, closure) }
  }

  expect draw_in_little_memory(input) == model_draw(input, "spring")
}

// May move either end of the nights to that end of the calendar.
fn stretch(edit rng: random.Rng, nights: Nights) -> Nights {
  Nights {
    first: if rng.chance(0.5) { first_date() } else { nights.first },
    last: if rng.chance(0.5) { last_date() } else { nights.last },
  }
}

test "a long id on a long list of people doesn't fill the memory" {
  people = List<Person>.filled_by(5000, number => "person {number}")
  party = Application { ..party_of("x".repeat(50_000), 5000, [trip_from(2, ["Alder"])]), people }
  input = Input { trail: sample_trail(), applications: [party] }
  expect draw_in_little_memory(input).drawn[0].people == people
}

type LongText = id | person | trailhead
type LongList = people | trips | nights | rivals

test "no long text in an application is kept once for each item of a long list" {
  (text, list) = (each(LongText.all), each(LongList.all))
  (long, many) = ("x".repeat(50_000), 2000)
  var trail = sample_trail(), trip = trip_from(2, ["Alder"]), rivals = List<Application>()
  var party = party_of("a", many + 1, [trip])
  match list {
    :people =>
      party.people = party.people + List<Person>.filled_by(many, number => "person {number}")
    :trips => party.trips = List.filled(many, trip)
    :nights => party.trips = [trip_from(2, List<Text>.filled(many, "Alder"))]
    :rivals => rivals = List.filled_by(many, number => party_of("{number}", 1, [trip]))
  }

  trail.trailheads[long] = 0
  match text {
    :id => party.id = long
    :person => party.people[0] = long
    :trailhead => party.trips[0].start = long
  }

  input = Input { trail, applications: rivals + [party] }
  expect draw_in_little_memory(input).drawn.size == input.applications.size
}
