// Another project's program, which test/library.py builds there. It names every type, field and
// case that a caller needs, by building the input and the results over again, part by part.
//
// It reads a line with the seed and then an input, and prints the results or the problem.
import io
import json
import permits {
  AfterDraw, Application, Camp, CampNames, Change, Closure, CrewStay, Defeat, Headcount, Input,
  Itinerary, Km, Nights, Obstacle, Outcome, People, Person, Problem, Results, SetAside, Stay, Trail,
  Trip, Trips, Update, UpdateReport, draw,
}

fn main() {
  source = io.read_stdin()
  (seed, rest) = source.cut('\n')
  input = json.decode_strict<Input>(rest else panic("an input follows the seed"))
  results = draw(rebuild_input(input), seed.utf8_lossy()) catch problem {
    Console.print("{details(problem)}\n{problem}")
    return
  }

  Console.print(json.pretty(json.encode(rebuild_results(results))))
}

fn details(problem: Problem) -> Text {
  match problem {
    :unknown_crew_camp(crew, camp) => "unknown_crew_camp {crew}, {camp}"
    :crew_does_not_fit(crew, camp, night) => "crew_does_not_fit {crew}, {camp}, {night}"
    :repeated_id(id) => "repeated_id {id}"
    :unknown_camp(id, camp) => "unknown_camp {id}, {camp}"
    :unknown_trailhead(id, trailhead) => "unknown_trailhead {id}, {trailhead}"
    :closure_out_of_season(camp, first) => "closure_out_of_season {camp}, {first}"
    :capacity_out_of_season(camp, night) => "capacity_out_of_season {camp}, {night}"
    :crew_in_wrong_year(crew, first) => "crew_in_wrong_year {crew}, {first}"
    :in_update(number, mistake) => "in_update {number}, {details(mistake)}"
    :date_out_of_order(on, previous) => "date_out_of_order {on}, {previous}"
    :date_long_before_season(on) => "date_long_before_season {on}"
    :date_after_season(on) => "date_after_season {on}"
    :date_after_closure(on, camp, nights) =>
      "date_after_closure {on}, {camp}, {nights.first}, {nights.last}"
    :nothing_to_cancel(id) => "nothing_to_cancel {id}"
    :unknown_closure_camp(camp) => "unknown_closure_camp {camp}"
    :nothing_to_change(id) => "nothing_to_change {id}"
    :person_in_other_party(id, person, other) => "person_in_other_party {id}, {person}, {other}"
    :too_late_to_grow(id, night) => "too_late_to_grow {id}, {night}"
    :no_room_to_grow(id, camp, night) => "no_room_to_grow {id}, {camp}, {night}"
  }
}

fn rebuild_input(input: Input) -> Input {
  Trail { season, trailheads, camps } = input.trail
  Input {
    trail: Trail {
      season: rebuild_nights(season),
      trailheads,
      camps: Map.of_pairs(camps.map((name, camp) => (copy name, rebuild_camp(camp)))),
    },
    crew_plans: input.crew_plans.map(rebuild_crew_stay),
    applications: input.applications.map(rebuild_application),
    updates: input.updates.map(rebuild_update),
  }
}

fn rebuild_nights(nights: Nights) -> Nights { Nights { first: nights.first, last: nights.last } }

fn rebuild_camp(camp: Camp) -> Camp {
  Camp { km, capacity, nightly_capacity, closures } = camp
  Camp {
    km: Km.units(km.units),
    capacity,
    nightly_capacity,
    closures: closures.map(rebuild_nights),
  }
}

fn rebuild_crew_stay(stay: CrewStay) -> CrewStay {
  size: Headcount = stay.size
  CrewStay { crew: stay.crew, size, camp: stay.camp, nights: rebuild_nights(stay.nights) }
}

fn rebuild_application(party: Application) -> Application {
  Application { id, party_size, earlier_losses, max_daily_km, .. } = party
  people: People = List<Person>.filled_by(party.people.size, at => party.people[at])
  trips: Trips = party.trips.map(rebuild_trip)
  Application { id, people, party_size, earlier_losses, max_daily_km, trips }
}

fn rebuild_trip(trip: Trip) -> Trip {
  Trip { start, first_night, finish, days_earlier, days_later, allows_neighbors, .. } = trip
  camps: CampNames = trip.camps
  Trip { start, first_night, camps, finish, days_earlier, days_later, allows_neighbors }
}

fn rebuild_update(update: Update) -> Update {
  Update { on, cancel, application, closure, change } = update
  Update {
    on,
    cancel,
    application: application.map(rebuild_application),
    closure: closure.map(each => Closure { camp: each.camp, nights: rebuild_nights(each.nights) }),
    change: change.map(each => Change {
      id: each.id,
      people: each.people,
      party_size: each.party_size,
    }),
  }
}

fn rebuild_results(results: Results) -> Results {
  Results {
    drawn: results.drawn.map(rebuild_outcome),
    set_aside: results.set_aside.map(rebuild_notice),
    after_draw: results.after_draw.map(rebuild_after_draw),
  }
}

fn rebuild_after_draw(after: AfterDraw) -> AfterDraw {
  AfterDraw { updates, permits: held, waiting } = after
  AfterDraw { updates: updates.map(rebuild_report), permits: held.map(rebuild_outcome), waiting }
}

fn rebuild_report(report: UpdateReport) -> UpdateReport {
  UpdateReport { on, revoked, on_trail, set_aside, turns } = report
  UpdateReport {
    on,
    revoked,
    on_trail,
    set_aside: set_aside.map(rebuild_notice),
    turns: turns.map(rebuild_outcome),
  }
}

fn rebuild_notice(notice: SetAside) -> SetAside {
  SetAside { application, person, entered_on } = notice
  SetAside { application, person, entered_on }
}

fn rebuild_outcome(outcome: Outcome) -> Outcome {
  Outcome { application, people, party_size, defeats, permit } = outcome
  Outcome {
    application,
    people,
    party_size,
    defeats: defeats.map(rebuild_defeat),
    permit: permit.map(rebuild_itinerary),
  }
}

fn rebuild_defeat(defeat: Defeat) -> Defeat {
  obstacle = match defeat.obstacle {
    :out_of_season => Obstacle.out_of_season
    :closed => Obstacle.closed
    :full => Obstacle.full
    :out_of_reach => Obstacle.out_of_reach
    :too_late => Obstacle.too_late
  }

  Defeat { night: defeat.night, camp: defeat.camp, obstacle }
}

fn rebuild_itinerary(permit: Itinerary) -> Itinerary {
  Itinerary { days_moved, start, stays, finish, km_walked_out } = permit
  Itinerary { days_moved, start, stays: stays.map(rebuild_stay), finish, km_walked_out }
}

fn rebuild_stay(stay: Stay) -> Stay {
  Stay { night, camp, in_place_of, km_walked } = stay
  Stay { night, camp, in_place_of, km_walked }
}
