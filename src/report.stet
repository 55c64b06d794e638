// Writes a draw's results for people to read.
import printf
import ./allocation { Outcome }
import ./entries { SetAside }
import ./itinerary { Itinerary }
import ./office { AfterDraw }
import ../permits { Results }
import ./trail { Km }
import ./turn { Obstacle }
import ./update { Update }

// `updates` are the input's, since the results don't repeat what each one was.
pub fn report(results: Results, updates: [Update] = []) -> Text {
  var lines = List<Text>()
  for at, outcome in results.drawn { lines.append(outcome_lines("{at + 1}. ", outcome)) }
  for repeat in results.set_aside { lines.push(set_aside_line(repeat)) }

  granted = results.drawn.count(outcome => outcome.permit is not none)
  lines.push(
    "{granted} granted, {results.drawn.size - granted} unsuccessful, {results.set_aside.size} set aside"
  )

  if results.after_draw is some(after) { lines.append(after_draw_lines(after, updates)) }

  // Applicants write their own names, which mustn't be able to forge a line.
  lines.map(line => "{printf.replace_control_chars(line)}\n").join("")
}

fn after_draw_lines(after: AfterDraw, updates: [Update]) -> List<Text> {
  var lines = List<Text>()
  for at, reported in after.updates {
    lines.push("update {at + 1}, {reported.on}: {describe(updates[at])}")
    for id in reported.revoked { lines.push("{id}: revoked") }
    for id in reported.on_trail { lines.push("{id}: on the trail") }
    for repeat in reported.set_aside { lines.push(set_aside_line(repeat)) }
    for outcome in reported.turns { lines.append(outcome_lines("", outcome)) }
  }

  lines.push("now {after.permits.size} with permits, {after.waiting.size} waiting")
  lines
}

fn describe(update: Update) -> Text {
  match update.kind() {
    :cancel(id) => "{id} cancelled"
    :application(party) => "{party.id} applied"
    :closure(closure) =>
      "{closure.camp} closed from {closure.nights.first} to {closure.nights.last}"
    :change(change) => "{change.id} changed to a party of {change.party_size}"
  }
}

fn set_aside_line(repeat: SetAside) -> Text {
  "{repeat.application}: set aside, as {repeat.person} entered on {repeat.entered_on}"
}

fn outcome_lines(prefix: Str, outcome: Outcome) -> List<Text> {
  verdict = if outcome.permit is none { "unsuccessful" } else { "granted" }
  var lines: List<Text> = [
    "{prefix}{outcome.application}, party of {outcome.party_size}: {verdict}",
  ]
  for at, defeat in outcome.defeats {
    lines.push(
      "  choice {at + 1}, defeated by {defeat.night}: {defeat.camp} {predicate(defeat.obstacle)}"
    )
  }

  if outcome.permit is some(permit) { lines.append(permit_lines(outcome.defeats.size + 1, permit)) }
  lines
}

fn permit_lines(choice: Int, permit: Itinerary) -> List<Text> {
  var lines: List<Text> = ["  choice {choice}{move_note(permit.days_moved)}, from {permit.start}"]
  for stay in permit.stays {
    swap_note = if stay.in_place_of is some(asked) { ", in place of {asked}" } else { "" }
    lines.push("    {stay.night}  {km_text(stay.km_walked)} to {stay.camp}{swap_note}")
  }

  lines.push("    next day    {km_text(permit.km_walked_out)} to {permit.finish}")
  lines
}

fn move_note(days_moved: Int) -> Text {
  if days_moved == 0 { return "" }
  ", {days_moved.abs().with_noun("day", "days")} {if days_moved < 0 { "earlier" } else { "later" }}"
}

fn km_text(km: Km) -> Text { "{km.text().without_trailing_zeros()} km" }

table predicate(obstacle: Obstacle) -> Str {
  :out_of_season => "is out of season"
  :closed        => "is closed"
  :full          => "has too little room"
  :out_of_reach  => "has room, but no permitted route leads through it"
  :too_late      => "can no longer be booked"
}
