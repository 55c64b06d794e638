// Decides which applications enter the draw, so that nobody has more than one chance.
//
// This comes before the lottery. Skipping a person's other applications as they were drawn would
// still give that person the earliest of several places.
import json { Json }
import unicode
import ./application { Application }

// An application that lists someone who had already entered on an earlier one.
pub data SetAside is Json { application: Text, person: Text, entered_on: Text }

pub data Entries { entered: List<Application>, set_aside: List<SetAside> }

// An application enters unless it shares a person with one that entered before it. One that's set
// aside doesn't use up the chance of the others on it.
pub fn admit(applications: [Application]) -> Entries {
  claim every party in result.entered { applications.has(party) }

  var entered = List<Application>(), set_aside = List<SetAside>()
  var entered_on = Map<Text, Text>()  // an application's id, by the key of each person on it
  for party in applications {
    if find_repeat(entered_on, party) is some(repeat) {
      set_aside.push(repeat)
    } else {
      for person in party.people { entered_on[person_key(person)] = party.id }
      entered.push(party)
    }
  }

  Entries { entered, set_aside }
}

fn find_repeat(entered_on: Map<Text, Text>, party: Application) -> SetAside? {
  for person in party.people {
    if entered_on.get(person_key(person)) is some(id) {
      return SetAside { application: party.id, person, entered_on: id }
    }
  }

  none
}

// Changing the case of a name, or putting spaces around it, doesn't make a new person.
pub fn person_key(person: Str) -> Text { unicode.name_key(person) }
