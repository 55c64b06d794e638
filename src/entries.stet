// Decides which applications enter the draw, so that nobody has more than one chance.
//
// This comes before the lottery. Skipping a person's other applications as they were drawn would
// still give that person the earliest of several places.
import json { Json }
import ./application { Application, Person, person_key }
import ./entry_rules { are_notices_for, entrants, is_notice_for, is_repeat }
import ./rules { share_a_person }

// An application that lists someone who had already entered on an earlier one.
pub data SetAside is Json { application: Text, person: Text, entered_on: Text }

pub data Entries { entered: List<Application>, set_aside: List<SetAside> }

// An application enters unless it shares a person with one that entered before it. One that's set
// aside doesn't use up the chance of the others on it.
pub fn admit(applications: [Application]) -> Entries {
  claim identical(result.entered, entrants(applications))
  claim are_notices_for(applications, result.set_aside)
  claim every party in result.entered { applications.has(party) }
  claim are_apart(result.entered)

  // Nobody is left out, unless someone on their application is in the draw.
  claim every party in applications {
    any entrant in result.entered { share_a_person(party.people, entrant.people) }
  }

  var entered = List<Application>(), set_aside = List<SetAside>()
  var entered_on = Map<Text, Str>()  // an application's id, by the key of each person on it
  for at, party in applications {
    invariant identical(entered, entrants(applications[..at]))
    invariant are_notices_for(applications[..at], set_aside)
    invariant are_apart(entered)
    invariant every entrant in entered {
      every person in entrant.people { entered_on.has(person_key(person)) }
    }

    invariant every key, id in entered_on {
      any entrant in entered {
        entrant.id == id and any person in entrant.people { person_key(person) == key }
      }
    }

    invariant every earlier in applications[..at] {
      any entrant in entered { share_a_person(earlier.people, entrant.people) }
    }

    if find_repeat(entered_on, party.id, party.people) is some(repeat) {
      proof repeat_is_set_aside(applications, at, set_aside, repeat)
      set_aside.push(repeat)
    } else {
      proof newcomer_enters(applications, at, set_aside)
      record_people(edit entered_on, party.id, party.people)
      entered.push(party)
    }
  }

  Entries { entered, set_aside }
}

pub fn find_repeat(entered_on: Map<Text, Str>, id: Str, people: [Person]) -> SetAside? {
  claim (result is not none) == any person in people { entered_on.has(person_key(person)) }
  claim if result is some(repeat) {
    repeat.application == id
      and (any person in people { person == repeat.person })
      and entered_on.get(person_key(repeat.person)) == repeat.entered_on
  }

  for person in people {
    if entered_on.get(person_key(person)) is some(other) {
      return SetAside { application: id, person, entered_on: other }
    }
  }

  none
}

pub fn record_people(edit entered_on: Map<Text, Str>, id: Str, people: [Person]) {
  from id

  claim every key: Text {
    entered_on.get(key)
      == if any person in people { person_key(person) == key } {
        id
      } else {
        (old entered_on).get(key)
      }
  }

  for person in people { entered_on[person_key(person)] = id }
}

pub spec fn are_apart(parties: [Application]) -> Bool {
  every i, a in parties {
    every j, b in parties { i == j or not share_a_person(a.people, b.people) }
  }
}

proof fn repeat_is_set_aside(
  applications: [Application],
  at: Int,
  notices: [SetAside],
  notice: SetAside,
) {
  require 0 <= at < applications.size, are_notices_for(applications[..at], notices)
  require is_repeat(applications[at], entrants(applications[..at]))
  require is_notice_for(applications[at], entrants(applications[..at]), notice)

  claim identical(entrants(applications[..at + 1]), entrants(applications[..at]))
  claim are_notices_for(applications[..at + 1], notices + [notice])

  prove identical(applications[..at + 1][..at], applications[..at])
  prove identical((notices + [notice])[..notices.size], notices)
}

proof fn newcomer_enters(applications: [Application], at: Int, notices: [SetAside]) {
  require 0 <= at < applications.size, are_notices_for(applications[..at], notices)
  require not is_repeat(applications[at], entrants(applications[..at]))

  claim identical(
    entrants(applications[..at + 1]),
    entrants(applications[..at]) + [applications[at]],
  )
  claim are_notices_for(applications[..at + 1], notices)
}
