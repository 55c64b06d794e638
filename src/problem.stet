// The mistakes in a draw's input. Any one of them stops the draw, so that the office can mend it
// before anyone has won or lost.
import time { Date }
import ./dates { max_days_before_season }
import ./trail { Nights }

pub type Problem =
  | unknown_crew_camp(crew: Text, camp: Text)
  | crew_does_not_fit(crew: Text, camp: Text, night: Date)
  | repeated_id(application: Text)
  | unknown_camp(application: Text, camp: Text)
  | unknown_trailhead(application: Text, trailhead: Text)
  | closure_out_of_season(camp: Text, first_night: Date)
  | capacity_out_of_season(camp: Text, night: Date)
  | crew_in_wrong_year(crew: Text, first_night: Date)
  | in_update(number: Int, mistake: Problem)  // The first update is number 1.
  // The rest are only found in an update.
  | date_out_of_order(on: Date, previous: Date)
  | date_long_before_season(on: Date)
  | date_after_season(on: Date)
  | date_after_closure(on: Date, camp: Text, nights: Nights)
  | nothing_to_cancel(application: Text)
  | unknown_closure_camp(camp: Text)
  | nothing_to_change(application: Text)
  | person_in_other_party(application: Text, person: Text, other_application: Text)
  | too_late_to_grow(application: Text, night: Date)
  | no_room_to_grow(application: Text, camp: Text, night: Date)

Problem is Shown {
  fn text(self) -> Text {
    match self {
      :unknown_crew_camp(crew, camp) => "crew \"{crew}\": there's no camp \"{camp}\""
      :crew_does_not_fit(crew, camp, night) =>
        "crew \"{crew}\": \"{camp}\" has too little room on {night}"
      :repeated_id(id) => "two applications have the id \"{id}\""
      :unknown_camp(id, camp) => "application \"{id}\": there's no camp \"{camp}\""
      :unknown_trailhead(id, name) => "application \"{id}\": there's no trailhead \"{name}\""
      :closure_out_of_season(camp, first) =>
        "camp \"{camp}\": the closure from {first} has no night in the season"
      :capacity_out_of_season(camp, night) =>
        "camp \"{camp}\": the capacity for {night} is outside the season, with no crew there"
      :crew_in_wrong_year(crew, first) =>
        "crew \"{crew}\": the stay from {first} has no night in any year of the season"
      :in_update(number, mistake) => "update {number}: {mistake}"
      :date_out_of_order(on, previous) => "{on} is before the previous update's date, {previous}"
      :date_long_before_season(on) =>
        "{on} is more than {max_days_before_season} days before the season's first night"
      :date_after_season(on) => "{on} is after the season's last night"
      :date_after_closure(on, camp, Nights { first, last }) =>
        "camp \"{camp}\": the closure from {first} to {last} ended before the update's date, {on}"
      :nothing_to_cancel(id) | :nothing_to_change(id) =>
        "application \"{id}\" neither holds a permit nor is waiting"
      :unknown_closure_camp(camp) => "there's no camp \"{camp}\" to close"
      :person_in_other_party(id, person, other) =>
        "application \"{id}\" can't list \"{person}\", who is on application \"{other}\""
      :too_late_to_grow(id, night) =>
        "application \"{id}\" can't grow, as {night} can no longer be booked"
      :no_room_to_grow(id, camp, night) =>
        "application \"{id}\" can't grow, as \"{camp}\" has too little room on {night}"
    }
  }
}
