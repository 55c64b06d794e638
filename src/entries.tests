import ./application { People }
import ./samples { party_of, trip_from }

fn listing(id: Str, take people: People) -> Application {
  Application { ..party_of(id, 4, [trip_from(2, ["Alder"])]), people }
}

fn Entries.ids(self) -> List<Text> { @entered.map(party => party.id) }

test "a person enters on the first application that lists them" {
  entries = admit([listing("a", ["ann", "bo"]), listing("b", ["cy", "bo"]), listing("c", ["di"])])
  expect entries.ids() == ["a", "c"]
  expect entries.set_aside == [SetAside { application: "b", person: "bo", entered_on: "a" }]
}

test "the others on an application that's set aside may still enter" {
  entries = admit([listing("a", ["ann"]), listing("b", ["cy", "ann"]), listing("c", ["cy"])])
  expect entries.ids() == ["a", "c"]
}

test "another spelling of a name isn't another chance" {
  respelled = each("ZOÉ", " zoé\t", "zoe\u{301}")
  expect admit([listing("a", ["Zoé"]), listing("b", [respelled])]).ids() == ["a"]
}

test "a name that looks just the same isn't another chance" {
  disguised = each("Ann Lee\u{200b}", "\u{feff}Ann Lee", "An\u{ad}n Lee", "Ann\u{a0}Lee")
  expect admit([listing("a", ["Ann Lee"]), listing("b", [disguised])]).ids() == ["a"]
}

test "a person who is listed twice on one application still enters" {
  expect admit([listing("a", ["ann", "Ann"])]).ids() == ["a"]
}
