import unicode
import ./application { People, Person }
import ./samples { party_of, trip_from }

fn listing(id: Str, take people: People) -> Application {
  Application { ..party_of(id, 4, [trip_from(2, ["Alder"])]), people }
}

fn Entries.ids(self) -> List<Text> { @entered.map(party => party.id) }

test "a person enters on the first application that lists them" {
  entries = admit([listing("a", ["ann", "bo"]), listing("b", ["cy", "bo"]), listing("c", ["di"])])
  expect entries.ids() == ["a", "c"]
  expect entries.set_aside == [SetAside { application: "b", person: "bo", entered_on: "a" }]
}

test "the others on an application that's set aside may still enter" {
  entries = admit([listing("a", ["ann"]), listing("b", ["cy", "ann"]), listing("c", ["cy"])])
  expect entries.ids() == ["a", "c"]
}

test "another spelling of a name isn't another chance" {
  respelled = each("ZOÉ", " zoé\t", "zoe\u{301}")
  expect admit([listing("a", ["Zoé"]), listing("b", [respelled])]).ids() == ["a"]
}

test "a name that looks just the same isn't another chance" {
  disguised = each("Ann Lee\u{200b}", "\u{feff}Ann Lee", "An\u{ad}n Lee", "Ann\u{a0}Lee")
  expect admit([listing("a", ["Ann Lee"]), listing("b", [disguised])]).ids() == ["a"]
}

fn are_one_person(one: Person, other: Person) -> Bool {
  admit([listing("a", [one]), listing("b", [other])]).ids() == ["a"]
}

// Lists the characters that have one of Unicode's properties.
fn chars_with(property: Str) -> List<Char> {
  ranges = unicode.property_ranges(property) else panic("Unicode has that property")
  var chars = List<Char>()
  for range in ranges.chunks(2) {
    for code in range[0]..=range[1] { chars.push(Char.of(u32(code)) else panic("not a surrogate")) }
  }

  chars
}

// These two lists are README.md's. Unicode has no one property for what shows nothing.
fn spaces() -> List<Char> { chars_with("White_Space") + ['\u{2800}', '\u{1d159}'] }

fn ignored_chars() -> List<Char> {
  controls = chars_with("Cc").filter(c => not c.is_space())
  controls + chars_with("Default_Ignorable_Code_Point") + ['\u{fff9}', '\u{fffa}', '\u{fffb}']
}

test "no character that shows nothing makes a new person, or a name by itself" {
  for unseen in spaces() + ignored_chars() {
    expect Person.of(" {unseen} ") is none
    expect are_one_person("Zoé Lee", "{unseen} Zoé {unseen} Lee {unseen}")
  }

  for unseen in ignored_chars() { expect are_one_person("Zoé", "Z{unseen}oe{unseen}\u{301}") }
}

test "no kind or number of spaces between words makes a new person" {
  for space in spaces() {
    expect are_one_person("Ann Lee", "Ann{space}Lee")
    expect are_one_person("Ann Lee", "Ann{space}{space}Lee")
    expect not are_one_person("Ann Ali", "Anna{space}Li")
  }
}

test "a letter, digit, accent or sign that shows makes another person" (extra: Char) {
  for mark in [extra, 'a', '0', '.', '-', '\u{301}', '李'] {
    if mark.is_space() or not unicode.is_printable(mark) { continue }
    expect are_one_person("Ann", "An{mark}n") == unicode.is_default_ignorable(mark)
  }
}

test "every other character is a name by itself, and is neither skipped nor taken for a space" {
  unseen = Set.of(spaces() + ignored_chars())
  others = [person_key("11"), person_key("1 1")]
  for c in ["L", "M", "N", "P", "S", "Cf"].flat_map(category => chars_with(category)) {
    if unseen.has(c) { continue }
    expect Person.of("{c}") is not none and not others.has(person_key("1{c}1"))
  }
}

test "the three apostrophes are one, and no other sign passes for them" {
  apostrophes = ['\'', '\u{2018}', '\u{2019}']
  for sign in ["P", "S", "Lm"].flat_map(category => chars_with(category)) {
    expect (person_key("O{sign}Neil") == person_key("O'Neil")) == apostrophes.has(sign)
  }
}

test "a name without its apostrophe, or in full-width letters, is another person" {
  expect not are_one_person(each("O'Neil", "O\u{2019}Neil"), each("ONeil", "O Neil", "Ｏ'Ｎｅｉｌ"))
}

test "a person who is listed twice on one application still enters" {
  expect admit([listing("a", ["ann", "Ann"])]).ids() == ["a"]
}
