import time { Date }
import ./generators { expect_reached, redated_input }
import ./model { model_date_mistakes, model_draw }
import ../permits { Input, draw }
import ./samples { crew_at, july, party_of, sample_trail, trip_from }

test "a date that doesn't suit the season is named, and any other is drawn" (input_seed: u32) {
  input = redated_input(input_seed)
  mistakes = model_date_mistakes(input)
  if mistakes.is_empty() {
    expect draw(input, "spring") == model_draw(input, "spring")
  } else {
    expect draw(input, "spring") fails problem and mistakes.has(problem)
  }
}

test "the redated inputs reach each mistake alone, and dates that only just pass" {
  var seen = Set<Text>()
  for input_seed in 0..300 {
    input = redated_input(u32(input_seed))
    season = input.trail.season
    match model_date_mistakes(input) {
      [:closure_out_of_season(_, _)] => seen.add("wrong closure")
      [:capacity_out_of_season(_, _)] => seen.add("wrong capacity")
      [:crew_in_wrong_year(_, _)] => seen.add("wrong crew")
      [] => {
        if season.first.year < season.last.year { seen.add("a season over the new year") }
        if input.crew_plans.any(stay => stay.nights.last < season.first) { seen.add("early crew") }
        for _, camp in input.trail.camps {
          if camp.nightly_capacity.any((night, _) => not season.has(night)) {
            seen.add("a crew's capacity")
          }
        }
      }
      else => {}
    }
  }

  expect_reached(seen, [
    "wrong closure",
    "wrong capacity",
    "wrong crew",
    "a season over the new year",
    "early crew",
    "a crew's capacity",
  ])
}

type Line = closure | capacity | crew

// Gives an input one more line about July 2 at Alder, in that year.
fn with_line(take input: Input, line: Line, year: Int) -> Input {
  night = Date.of(year, 7, 2) else panic("the year is in the calendar")
  nights = Nights { first: night, last: night }
  match line {
    :closure => input.trail.camps["Alder"].closures.push(nights)
    :capacity => input.trail.camps["Alder"].nightly_capacity[night] = 0
    :crew => input.crew_plans.push(CrewStay { crew: "Saws", size: 1, camp: "Alder", nights })
  }

  input
}

test "no year that's typed on a line lets a party have the room that the line takes" {
  (line, year) = (each(Line.all), each(0, 27, 2026, 2027, 2028, 2072, 9999))
  plain = Input {
    trail: sample_trail(),
    applications: [party_of("a", 4, [trip_from(2, ["Alder"])])],
  }

  input = with_line(plain, line, year)
  if year == 2027 {
    expect draw(input, "spring").drawn[0].permit is none
  } else {
    expect draw(input, "spring") fails _
  }
}

test "any other mistake is named ahead of a date" {
  good = party_of("a", 1, [trip_from(2, ["Alder"])])
  var input = with_line(Input { trail: sample_trail(), applications: [good] }, each(Line.all), 2026)
  expected = each(
    Problem.unknown_crew_camp("Saws", "Fir"),
    Problem.crew_does_not_fit("Saws", "Elm", july(2)),
    Problem.repeated_id("a"),
    Problem.unknown_camp("a", "Fir"),
    Problem.unknown_trailhead("a", "East"),
  )
  match expected {
    :unknown_crew_camp(_, camp) => input.crew_plans.push(crew_at(camp, 1, 2, 2))
    :crew_does_not_fit(_, camp, _) => input.crew_plans.push(crew_at(camp, 5, 2, 2))
    :unknown_camp(_, camp) => input.applications[0].trips[0].camps[0] = camp
    :unknown_trailhead(_, name) => input.applications[0].trips[0].start = name
    else => input.applications.push(good)
  }

  expect draw(input, "spring") fails problem and problem == expected
}
