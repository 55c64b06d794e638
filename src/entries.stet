// Decides which applications enter the draw, so that nobody has more than one chance.
//
// This comes before the lottery. Skipping a person's other applications as they were drawn would
// still give that person the earliest of several places.
import json { Json }
import unicode
import ./application { Application }
import ./rules { share_a_person }

// An application that lists someone who had already entered on an earlier one.
pub data SetAside is Json { application: Text, person: Text, entered_on: Text }

pub data Entries { entered: List<Application>, set_aside: List<SetAside> }

// An application enters unless it shares a person with one that entered before it. One that's set
// aside doesn't use up the chance of the others on it.
pub fn admit(applications: [Application]) -> Entries {
  claim every party in result.entered { applications.has(party) }
  claim result.entered.size + result.set_aside.size == applications.size
  claim are_apart(result.entered)

  // Nobody is left out, unless someone on their application is in the draw.
  claim every party in applications {
    any entrant in result.entered { share_a_person(party.people, entrant.people) }
  }

  var entered = List<Application>(), set_aside = List<SetAside>()
  var entered_on = Map<Text, Text>()  // an application's id, by the key of each person on it
  for at, party in applications {
    invariant entered.size + set_aside.size == at
    invariant are_apart(entered)
    invariant every entrant in entered {
      every person in entrant.people { entered_on.has(person_key(person)) }
    }

    invariant every key, _ in entered_on {
      any entrant in entered {
        any person in entrant.people { person_key(person) == key }
      }
    }

    invariant every earlier in applications[..at] {
      any entrant in entered { share_a_person(earlier.people, entrant.people) }
    }

    if find_repeat(entered_on, party) is some(repeat) {
      set_aside.push(repeat)
    } else {
      record_people(edit entered_on, party)
      entered.push(party)
    }
  }

  Entries { entered, set_aside }
}

fn find_repeat(entered_on: Map<Text, Text>, party: Application) -> SetAside? {
  claim (result is not none) == any person in party.people { entered_on.has(person_key(person)) }

  for person in party.people {
    if entered_on.get(person_key(person)) is some(id) {
      return SetAside { application: party.id, person, entered_on: id }
    }
  }

  none
}

fn record_people(edit entered_on: Map<Text, Text>, party: Application) {
  claim every key: Text {
    entered_on.has(key)
      == ((old entered_on).has(key) or any person in party.people { person_key(person) == key })
  }

  for person in party.people { entered_on[person_key(person)] = party.id }
}

pub spec fn are_apart(parties: [Application]) -> Bool {
  every i, a in parties {
    every j, b in parties { i == j or not share_a_person(a.people, b.people) }
  }
}

// Changing the case of a name, or putting spaces around it, doesn't make a new person.
fn person_key(person: Str) -> Text { unicode.name_key(person) }
