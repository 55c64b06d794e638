// Puts the parties in the order of the draw.
//
// A party holds one ticket, and one more for each earlier loss. Its ticket N, counting from 0, is
// the SHA-256 digest of "SEED:ID:N", and parties go in the order of their lowest tickets. That's
// the same as shuffling all the tickets in a drum, but anyone can check it, and a party's tickets
// don't depend on who else applied.
import sha256
import ./application { Application }
import ./entry_rules { may_go_before, published_ticket }

type Ticket = [u8; 32]
data Entrant { ticket: Ticket, party: Application }

pub fn draw_order(parties: [Application], seed: Str) -> List<Application> {
  claim is_permutation(result, parties)
  claim every j, later in result {
    every i in 0..j { may_go_before(seed, result[i], later) }
  }

  var entrants = parties.map(party => Entrant {
    ticket: lowest_ticket(seed, party.id, party.earlier_losses),
    party,
  })

  entrants.sort_by(entrant => entrant.ticket)
  prove every entrant in entrants {
    is_lowest(seed, entrant.party.id, entrant.party.earlier_losses, entrant.ticket)
  }

  entrants.map(entrant => entrant.party)
}

fn lowest_ticket(seed: Str, id: Str, earlier_losses: u16) -> Ticket {
  claim is_lowest(seed, id, earlier_losses, result)

  var lowest = ticket(seed, id, 0)
  for number in 1..=Int(earlier_losses) { lowest = min(lowest, ticket(seed, id, number)) }

  lowest
}

fn ticket(seed: Str, id: Str, number: Int) -> Ticket {
  claim result[..] == published_ticket(seed, id, number)

  sha256.sha256("{seed}:{id}:{number}")
}

// It's one of the tickets numbered from 0 to `last`, and none of them is lower.
spec fn is_lowest(seed: Str, id: Str, last: Int, lowest: Ticket) -> Bool {
  (any number in 0..=last { published_ticket(seed, id, number) == lowest[..] })
    and every number in 0..=last { not published_ticket(seed, id, number).less(lowest[..]) }
}
