// A slow and obvious draw, written from the rules in README.md. It tries every list of camps, and
// shares only its types with the library.
import codec
import sha256
import time { Date }
import ./allocation { Outcome }
import ./application { Application, Trip }
import ./entries { SetAside }
import ./itinerary { Itinerary, Stay }
import ./office { AfterDraw, UpdateReport }
import ../permits { Input, Results }
import ./planner { Defeat }
import ./problem { Problem }
import ./trail { Km, Nights }
import ./turn { Obstacle }
import ./update { Change, Update }

type Model {
  input: Input,                  // Each update's closure, application and change is made in it.
  outcomes: List<Outcome> = [],  // of the whole draw, and after it just the permits
  waiting: List<Text> = [],
  today: Date? = none,
}

// Fails at a mistake in an update, and expects the rest of the input to have none.
pub fn model_draw(input: Input, seed: Str) -> Results {
  var entered = List<Application>(), set_aside = List<SetAside>()
  for party in input.applications {
    repeats = repeats_of(party, entered)
    if repeats.is_empty() { entered.push(party) } else { set_aside.push(repeats[0]) }
  }

  var drum = List<(Text, Application)>()
  for party in entered {
    for n in 0..=Int(party.earlier_losses) {
      drum.push((codec.hex(sha256.sha256("{seed}:{party.id}:{n}")), party))
    }
  }

  var model = Model { input }
  for (_, party) in drum.sorted_by(ticket => ticket.0[..]) {
    if model.outcomes.any(outcome => outcome.application == party.id) { continue }
    outcome = model.outcome(party)
    model.outcomes.push(outcome)
  }

  drawn = copy model.outcomes
  if input.updates.is_empty() { return Results { drawn, set_aside } }

  model.outcomes = drawn.filter(outcome => outcome.permit is not none)
  model.waiting =
    drawn.filter(outcome => outcome.permit is none).map(outcome => outcome.application)
  var updates = List<UpdateReport>()
  for at, update in input.updates {
    if model.mistakes(update).first() is some(mistake) { fail Problem.in_update(at + 1, mistake) }
    updates.push(model.apply(update))
  }

  after_draw = AfterDraw { updates, permits: model.outcomes, waiting: model.waiting }
  Results { drawn, set_aside, after_draw }
}

fn repeats_of(party: Application, others: [Application]) -> List<SetAside> {
  party.people.flat_map(person => {
    others
      .filter(other => other.people.any(each => plain_name(each) == plain_name(person)))
      .map(other => SetAside { application: party.id, person, entered_on: other.id })
  })
}

// It knows just the ways that the random inputs spell a name.
fn plain_name(person: Str) -> Text {
  var name = person.lower_ascii()
  for space in ["\u{a0}", "\u{2800}", "\u{1d159}"] { name = name.replace(space, " ") }
  for unseen in ["\u{200b}", "\u{fff9}", "\u{fffa}", "\u{fffb}"] { name = name.replace(unseen, "") }
  for curly in ["\u{2018}", "\u{2019}"] { name = name.replace(curly, "'") }
  name.words().list().join(" ")
}

fn Model.holds_or_waits(self, id: Str) -> Bool {
  @waiting.has(id) or @outcomes.any(outcome => outcome.application == id)
}

fn Model.mistakes(self, update: Update) -> List<Problem> {
  trail = @input.trail
  var found = List<Problem>()
  if @today is some(previous) and update.on < previous {
    found.push(:date_out_of_order(update.on, previous))
  }

  if update.on.plus_days(270) is some(later) and later < trail.season.first {
    found.push(:date_long_before_season(update.on))
  }

  if update.on > trail.season.last { found.push(:date_after_season(update.on)) }
  if update.closure is some(closure) and closure.nights.last < update.on {
    found.push(:date_after_closure(update.on, closure.camp, closure.nights))
  }

  if update.cancel is some(id) and not @holds_or_waits(id) { found.push(:nothing_to_cancel(id)) }
  if update.application is some(party) {
    if @input.applications.any(other => other.id == party.id) { found.push(:repeated_id(party.id)) }
    for trip in party.trips {
      for name in [trip.start, trip.finish] {
        if not trail.trailheads.has(name) { found.push(:unknown_trailhead(party.id, name)) }
      }

      for name in trip.camps {
        if not trail.camps.has(name) { found.push(:unknown_camp(party.id, name)) }
      }
    }
  }

  if update.closure is some(closure) {
    if not trail.camps.has(closure.camp) { found.push(:unknown_closure_camp(closure.camp)) }
    if not each_night(closure.nights)
        .any(night => trail.season.first <= night <= trail.season.last) {
      found.push(:closure_out_of_season(closure.camp, closure.nights.first))
    }
  }

  if update.change is some(change) { found.append(@change_mistakes(update.on, change)) }
  found
}

// Tries the change on a copy, and looks for the rules that it breaks.
fn Model.change_mistakes(self, on: Date, change: Change) -> List<Problem> {
  id = change.id
  if not @holds_or_waits(id) { return [:nothing_to_change(id)] }

  var changed = copy self
  changed.make_change(change)
  party = changed.party(id)
  others = @input.applications.filter(other => other.id != id and @holds_or_waits(other.id))
  var found = repeats_of(party, others)
    .map(repeat => Problem.person_in_other_party(id, repeat.person, repeat.entered_on))
  for outcome in @outcomes.filter(outcome => outcome.application == id) {
    walk = outcome.permit else panic("only permits are kept")
    for stay in walk.stays {
      camp = @input.trail.camps[stay.camp]
      is_closed = camp.closures.any(closure => closure.first <= stay.night <= closure.last)
      if changed.room(stay) < @room(stay) and (stay.night <= on or is_closed) {
        found.push(:too_late_to_grow(id, stay.night))
      }

      if changed.room(stay) < 0 { found.push(:no_room_to_grow(id, stay.camp, stay.night)) }
    }
  }

  found
}

fn Model.make_change(edit self, change: Change) {
  Change { id, people, party_size } = change
  for edit party in @input.applications {
    if party.id == id { party = Application { ..party, people, party_size } }
  }

  for edit outcome in @outcomes {
    if outcome.application == id { outcome = Outcome { ..outcome, people, party_size } }
  }
}

fn Model.party(self, id: Str) -> Application {
  @input.applications.filter(party => party.id == id)[0]
}

// Every waiting party gets a whole turn, after every update.
fn Model.apply(edit self, update: Update) -> UpdateReport {
  var report = UpdateReport { on: update.on, revoked: [], on_trail: [], set_aside: [], turns: [] }
  waited = copy @waiting
  @today = update.on
  if update.cancel is some(id) {
    @outcomes.retain(outcome => outcome.application != id)
    @waiting.retain(other => other != id)
  }

  if update.application is some(party) {
    repeats = repeats_of(party, @input.applications.filter(other => @holds_or_waits(other.id)))
    if repeats.is_empty() { @waiting.push(party.id) } else { report.set_aside.push(repeats[0]) }
    @input.applications.push(party)
  }

  if update.closure is some(closure) {
    @input.trail.camps[closure.camp].closures.push(closure.nights)
    nights = each_night(closure.nights).filter(night => night >= update.on)
    for outcome in @outcomes {
      walk = outcome.permit else panic("only permits are kept")
      if not walk.stays.any(stay => stay.camp == closure.camp and nights.has(stay.night)) {
        continue
      }

      if walk.stays.all(stay => stay.night > update.on) {
        report.revoked.push(outcome.application)
      } else {
        report.on_trail.push(outcome.application)
      }
    }

    @outcomes.retain(outcome => not report.revoked.has(outcome.application))
    @waiting = report.revoked + @waiting
  }

  if update.change is some(change) { @make_change(change) }

  for id in copy @waiting {
    outcome = @outcome(@party(id))
    if outcome.permit is not none or not waited.has(id) { report.turns.push(outcome) }
    if outcome.permit is not none {
      @outcomes.push(outcome)
      @waiting.retain(other => other != id)
    }
  }

  report
}

// Lists every date that doesn't suit the season. It goes through each run of nights one by one.
pub fn model_date_mistakes(input: Input) -> List<Problem> {
  season = Set.of(each_night(input.trail.season))
  years = Set.of(season.map(night => night.year))
  var mistakes = List<Problem>()
  for name, camp in input.trail.camps {
    for closure in camp.closures {
      if not each_night(closure).any(night => season.has(night)) {
        mistakes.push(:closure_out_of_season(name, closure.first))
      }
    }

    crew_nights =
      input.crew_plans.filter(plan => plan.camp == name).flat_map(plan => each_night(plan.nights))
    for night, _ in camp.nightly_capacity {
      if not season.has(night) and not crew_nights.has(night) {
        mistakes.push(:capacity_out_of_season(name, night))
      }
    }
  }

  for plan in input.crew_plans {
    if not each_night(plan.nights).any(night => years.has(night.year)) {
      mistakes.push(:crew_in_wrong_year(plan.crew, plan.nights.first))
    }
  }

  mistakes
}

fn each_night(nights: Nights) -> List<Date> { nights.first.through(nights.last) }

fn Model.outcome(self, party: Application) -> Outcome {
  var defeats = List<Defeat>(), permit: Itinerary? = none
  for trip in party.trips {
    permit = @best_itinerary(party, trip)
    if permit is not none { break }
    defeats.push(@defeat(party, trip))
  }

  Outcome {
    application: party.id,
    people: party.people,
    party_size: party.party_size,
    defeats,
    permit,
  }
}

fn Model.best_itinerary(self, party: Application, trip: Trip) -> Itinerary? {
  var possible = List<Itinerary>()
  for camps in @every_route(trip) {
    for shift in -trip.days_earlier..=trip.days_later {
      walk = @itinerary(trip, shift, camps)
      if @nights_survived(party, trip, walk) == camps.size { possible.push(walk) }
    }
  }

  possible.min_by(walk => {
    changes = walk.stays.count(stay => stay.in_place_of is not none)
    nearness = walk.stays.reversed().map(stay => {
      asked = stay.in_place_of else stay.camp
      (asked != stay.camp, (@km(stay.camp) - @km(asked)).abs(), @km(stay.camp), copy stay.camp)
    })

    (changes > 0, walk.days_moved.abs(), walk.days_moved, changes, nearness)
  })
}

fn Model.defeat(self, party: Application, trip: Trip) -> Defeat {
  day = @every_route(trip)
      .map(camps => @nights_survived(party, trip, @itinerary(trip, 0, camps)))
      .max()
    else panic("the trip as asked is a route")
  stay = @itinerary(trip, 0, trip.camps).stays[day]
  Defeat { night: stay.night, camp: stay.camp, obstacle: @obstacle(party, stay) else :out_of_reach }
}

// Counts the nights before the first that rules a walk out. Walking in belongs to the first night,
// and walking out to the last.
fn Model.nights_survived(self, party: Application, trip: Trip, walk: Itinerary) -> Int {
  is_altered = walk.days_moved != 0 or walk.stays.any(stay => stay.in_place_of is not none)
  for day, stay in walk.stays {
    if @obstacle(party, stay) is not none { return day }
    if is_altered and stay.km_walked > party.max_daily_km { return day }
    if day == 0 and @are_on_opposite_sides(trip.start, stay.camp, trip.camps[day]) { return day }
    if day == walk.stays.size - 1
        and @are_on_opposite_sides(trip.finish, stay.camp, trip.camps[day]) {
      return day
    }

    if day > 0
        and @heading(walk.stays[day - 1].camp, stay.camp)
          != @heading(trip.camps[day - 1], trip.camps[day]) {
      return day
    }
  }

  walk.stays.size - Int(is_altered and walk.km_walked_out > party.max_daily_km)
}

fn Model.room(self, stay: Stay) -> Int {
  (camp, night) = (@input.trail.camps[stay.camp], stay.night)
  crew = @input.crew_plans
    .filter(plan => plan.camp == stay.camp and plan.nights.first <= night <= plan.nights.last)
    .sum(plan => Int(plan.size))
  hikers = @outcomes
    .filter(
      other => other.permit is some(walk)
        and walk.stays.any(each => each.camp == stay.camp and each.night == night)
    )
    .sum(other => Int(other.party_size))
  capacity = camp.nightly_capacity.get(night) else camp.capacity
  capacity - crew - hikers
}

fn Model.obstacle(self, party: Application, stay: Stay) -> Obstacle? {
  (camp, night) = (@input.trail.camps[stay.camp], stay.night)
  if @today is some(today) and night <= today { return :too_late }
  if night < @input.trail.season.first or night > @input.trail.season.last { return :out_of_season }
  if camp.closures.any(closure => closure.first <= night <= closure.last) { return :closed }
  if party.party_size > @room(stay) { :full } else { none }
}

fn Model.every_route(self, trip: Trip) -> List<List<Text>> {
  var routes: List<List<Text>> = [[]]
  for asked in trip.camps {
    choices = @input.trail.camps.keys()
      .filter(camp => camp == asked or trip.allows_neighbors and @are_neighbors(camp, asked))
    routes = routes.flat_map(route => choices.map(camp => route + [camp]))
  }

  routes
}

fn Model.itinerary(self, trip: Trip, days_moved: Int, camps: [Text]) -> Itinerary {
  var marks: List<Km> = [@input.trail.trailheads[trip.start]]
  for camp in camps { marks.push(@input.trail.camps[camp].km) }
  marks.push(@input.trail.trailheads[trip.finish])
  walks = List.filled_by(camps.size + 1, day => (marks[day + 1] - marks[day]).abs())
  stays = List.filled_by(camps.size, day => Stay {
    night: Date.from_day_number(trip.first_night.day_number() + days_moved + day),
    camp: camps[day],
    in_place_of: if camps[day] != trip.camps[day] { trip.camps[day] } else { none },
    km_walked: walks[day],
  })

  Itinerary {
    days_moved,
    start: trip.start,
    stays,
    finish: trip.finish,
    km_walked_out: walks[camps.size],
  }
}

fn Model.are_neighbors(self, a: Str, b: Str) -> Bool {
  not @input.trail.camps.keys()
    .any(camp => @km(a) < @km(camp) < @km(b) or @km(b) < @km(camp) < @km(a))
}

fn Model.are_on_opposite_sides(self, trailhead: Str, a: Str, b: Str) -> Bool {
  km = @input.trail.trailheads[trailhead].units
  (@km(a) - km).sign() * (@km(b) - km).sign() == -1
}

fn Model.heading(self, a: Str, b: Str) -> (Bool, Int) { (a == b, (@km(b) - @km(a)).sign()) }

fn Model.km(self, camp: Str) -> Int { @input.trail.camps[camp].km.units }
