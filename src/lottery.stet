// Puts the parties in the order of the draw.
//
// A party holds one ticket, and one more for each earlier loss. Its ticket N, counting from 0, is
// the SHA-256 digest of "SEED:ID:N", and parties go in the order of their lowest tickets. That's
// the same as shuffling all the tickets in a drum, but anyone can check it, and a party's tickets
// don't depend on who else applied.
import sha256
import ./application { Application }

type Ticket = [u8; 32]
data Entrant { ticket: Ticket, party: Application }

pub fn draw_order(parties: [Application], seed: Str) -> List<Application> {
  claim is_permutation(result, parties)

  var entrants = parties.map(party => Entrant {
    ticket: lowest_ticket(seed, party.id, party.earlier_losses),
    party,
  })

  entrants.sort_by(entrant => entrant.ticket)
  entrants.map(entrant => entrant.party)
}

fn lowest_ticket(seed: Str, id: Str, earlier_losses: u16) -> Ticket {
  var lowest = ticket(seed, id, 0)
  for number in 1..=Int(earlier_losses) { lowest = min(lowest, ticket(seed, id, number)) }
  lowest
}

fn ticket(seed: Str, id: Str, number: Int) -> Ticket { sha256.sha256("{seed}:{id}:{number}") }
