// The mistakes in a draw's input. Any one of them stops the draw, so that the office can mend it
// before anyone has won or lost.
import time { Date }

pub type Problem =
  | unknown_crew_camp(crew: Text, camp: Text)
  | crew_does_not_fit(crew: Text, camp: Text, night: Date)
  | repeated_id(application: Text)
  | unknown_camp(application: Text, camp: Text)
  | unknown_trailhead(application: Text, trailhead: Text)

Problem is Shown {
  fn text(self) -> Text {
    match self {
      :unknown_crew_camp(crew, camp) => "crew \"{crew}\": there's no camp \"{camp}\""
      :crew_does_not_fit(crew, camp, night) =>
        "crew \"{crew}\": \"{camp}\" has too little room on {night}"
      :repeated_id(id) => "two applications have the id \"{id}\""
      :unknown_camp(id, camp) => "application \"{id}\": there's no camp \"{camp}\""
      :unknown_trailhead(id, name) => "application \"{id}\": there's no trailhead \"{name}\""
    }
  }
}
