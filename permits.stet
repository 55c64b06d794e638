// The library's entry point: `draw` takes a season's input, and returns who won what. Other
// projects see only this module, and the command calls the same `draw`.

pub module

import json { Json }
import time
import ./src/allocation { allocate }
import ./src/application { check_applications }
import ./src/crews { reserve_crews }
import ./src/dates { check_dates }
import ./src/entries { admit }
import ./src/entry_rules { are_notices_for, entrants, may_go_before }
import ./src/itinerary
import ./src/ledger
import ./src/lottery { draw_order }
import ./src/office { apply_updates }
import ./src/planner
import ./src/problem
import ./src/roster { Roster }
import ./src/rules { are_valid, crews_fit, dates_suit_season, everyone_fits, share_a_person }
import ./src/trail
import ./src/turn
import ./src/turn_rules { Situation }
import ./src/update
import ./src/update_rules { InputSoFar, are_sound, share_nobody }

// The parts of the input.
pub type Trail = trail.Trail
pub type Camp = trail.Camp
pub type Nights = trail.Nights
pub type Km = trail.Km
pub type CrewStay = crews.CrewStay
pub type Headcount = ledger.Headcount
pub type Application = application.Application
pub type People = application.People
pub type Person = application.Person
pub type Trips = application.Trips
pub type Trip = application.Trip
pub type CampNames = application.CampNames
pub type Update = update.Update
pub type Closure = update.Closure
pub type Change = update.Change

// The parts of the results.
pub type Outcome = allocation.Outcome
pub type Itinerary = itinerary.Itinerary
pub type Stay = itinerary.Stay
pub type Defeat = planner.Defeat
pub type Obstacle = turn.Obstacle
pub type SetAside = entries.SetAside
pub type AfterDraw = office.AfterDraw
pub type UpdateReport = office.UpdateReport

// What `draw` fails with.
pub type Problem = problem.Problem

// Only for claims, which use it for the state between two updates.
pub type Standing = update_rules.Standing

pub data Input is Json {
  trail: Trail,
  crew_plans: List<CrewStay> = [],
  applications: List<Application>,  // in the order that they were received
  updates: List<Update> = [],       // what has happened since the draw, in order
}

pub data Results is Json {
  drawn: List<Outcome>,           // in the order of the draw
  set_aside: List<SetAside>,      // in the order that they were received
  after_draw: AfterDraw? = none,  // none if there are no updates
}

// The same input and seed always give the same results. Fails with a Problem if the input has a
// mistake. Just one is named: first in the applications, then in the crews' room, then in the dates
// of the crews and the camps, and then in the earliest update that has one.
pub fn draw(input: Input, seed: Str) -> Results fails Problem uses nothing {
  // The input is refused just when it has a mistake. Only one depends on who won: a party that
  // outgrows its permit, which the claim of `accounts_for` below rules out of any results.
  claim if succeeds { input.is_sound_on_paper() }
  claim if fails and input.is_sound_on_paper() {
    any drawn: List<Outcome> {
      input.may_draw(seed, drawn) and input.so_far().stops_at_growth(drawn)
    }
  }

  // A closure or a crew that was left in an earlier year, or typed in a later one, can't let its
  // room be given away: nobody wins anything.
  claim if succeeds {
    every _, camp in input.trail.camps {
      every closure in camp.closures { not input.is_of_another_year(closure) }
    }
  }

  claim if succeeds {
    every stay in input.crew_plans { not input.is_of_another_year(stay.nights) }
  }

  // Nor can last year's date on an update make a party on the trail look as if it were still at
  // home, during the season's first 95 nights.
  claim if succeeds {
    every update in input.updates {
      every day in 0..95 {
        time.epoch_day(update.on) + 365 > time.epoch_day(input.trail.season.first) + day
      }
    }
  }

  // No camp exceeds its capacity, with every crew that was planned there counted in full.
  claim if succeeds { everyone_fits(input.trail, input.crew_plans, result.drawn) }

  // The first of a person's applications that can enter is drawn, and the parties go in the order
  // of their tickets. Each gets the whole of the first trip that has room, altered only if it's
  // blocked and only as permitted, and is told which night defeated each trip before that.
  claim if succeeds { input.may_draw(seed, result.drawn) }

  // Each of the other applications is told who had entered, and on which application.
  claim if succeeds { are_notices_for(input.applications, result.set_aside) }

  // Nobody has two places in the draw.
  claim if succeeds {
    every i, a in result.drawn {
      every j, b in result.drawn { i == j or not share_a_person(a.people, b.people) }
    }
  }

  // Every application is in the draw, or lists someone who is.
  claim if succeeds {
    every party in input.applications {
      any outcome in result.drawn { share_a_person(party.people, outcome.people) }
    }
  }

  claim if succeeds { (result.after_draw is none) == input.updates.is_empty() }

  // Each update takes away just the permits that it should, and says so. Then each party on the
  // list has its turn, in order, so nobody is served while a party ahead of it could be.
  claim if succeeds and result.after_draw is some(after) {
    input.so_far().accounts_for(result.drawn, after)
      and input.so_far().has_true_notices(after.updates)
  }

  // The rest are about the end of any list of updates, and so they hold after every update. The
  // permits fit, keep to the rules, and aren't taken from the draw's winners without cause.
  claim if succeeds and result.after_draw is some(after) {
    everyone_fits(input.trail, input.crew_plans, after.permits)
      and input.so_far().allows(after.permits)
      and input.so_far().keeps_winners(result.drawn, after.permits)
  }

  // Nobody is left waiting while a trip that they permitted can be booked.
  claim if succeeds and result.after_draw is some(after) {
    every id in after.waiting { input.so_far().is_stuck(after.permits, id) }
  }

  // Each party that entered and hasn't cancelled has one place, and nobody is in two of them.
  claim if succeeds and result.after_draw is some(after) {
    input.so_far().places_each_member(after.standing()) and share_nobody(input.so_far().members())
  }

  check_applications(input.trail, input.applications)
  crew_room = reserve_crews(input.trail, input.crew_plans)
  check_dates(input.trail, input.crew_plans, crew_room)

  entries = admit(input.applications)
  parties = draw_order(entries.entered, seed)
  allocation = allocate(input.trail, input.crew_plans, crew_room, parties)
  proof is_fair_draw(input, seed, parties, allocation.outcomes)

  var after_draw: AfterDraw? = none
  if not input.updates.is_empty() {
    after_draw = apply_updates(
      input.trail,
      input.crew_plans,
      parties,
      allocation,
      Roster.new(input.applications, entries.entered),
      input.updates,
      proof_only(input.applications),
    )
  }

  Results { drawn: take allocation.outcomes, set_aside: entries.set_aside, after_draw }
}

// It has none of the mistakes that can be found without making the draw.
spec fn Input.is_sound_on_paper(self) -> Bool {
  are_valid(@trail, @applications)
    and crews_fit(@trail, @crew_plans)
    and dates_suit_season(@trail, @crew_plans)
    and are_sound(@trail, @applications, @updates)
}

// The entrants have their turns in the order of their tickets, and each is served by the rules.
spec fn Input.may_draw(self, seed: Str, drawn: [Outcome]) -> Bool {
  is_permutation(
    drawn.map(outcome => outcome.application),
    entrants(@applications).map(party => party.id),
  )
    and every at, outcome in drawn {
      (every i in 0..at { @may_order(seed, drawn[i].application, outcome.application) })
        and any party in @applications { @situation(drawn[..at], party).is_served_by(outcome) }
    }
}

spec fn Input.is_of_another_year(self, nights: Nights) -> Bool {
  nights.last.year < @trail.season.first.year or nights.first.year > @trail.season.last.year
}

spec fn Input.situation(self, earlier: [Outcome], party: Application) -> Situation {
  Situation { trail: @trail, crew_plans: @crew_plans, earlier, party }
}

spec fn Input.so_far(self) -> InputSoFar {
  InputSoFar {
    trail: @trail,
    crew_plans: @crew_plans,
    applications: @applications,
    updates: @updates,
  }
}

spec fn Input.may_order(self, seed: Str, first_id: Str, second_id: Str) -> Bool {
  every first in @applications {
    every second in @applications {
      if first.id == first_id and second.id == second_id { may_go_before(seed, first, second) }
    }
  }
}

// Serving the entrants in the order of the lottery is a draw by the rules.
proof fn is_fair_draw(input: Input, seed: Str, parties: [Application], drawn: [Outcome]) {
  require are_valid(input.trail, input.applications)
  require is_permutation(parties, entrants(input.applications))
  require every j, later in parties {
    every i in 0..j { may_go_before(seed, parties[i], later) }
  }

  require drawn.size == parties.size and every at, outcome in drawn {
    input.situation(drawn[..at], parties[at]).is_served_by(outcome)
  }

  claim input.may_draw(seed, drawn)

  prove identical(drawn.map(outcome => outcome.application), parties.map(party => party.id))

  permutation_map(parties, entrants(input.applications), party => party.id)
}
