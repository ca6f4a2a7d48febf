// Splits among a million recipients whose caps are made to need many rounds, and pays them.

import splits { Division, Recipient }
import ./large/million { check_split_and_payout, equal_weights }

fn main() {
  check_split_and_payout("a ladder of caps", Int.max_value(), ladder(), 1)
}

// The weights halve, and each cap is what the round before would offer, so that a round pins as few
// as it can. Everyone below the ladder has a weight of 1.
fn ladder() -> List<Recipient> {
  var recipients = equal_weights()
  for at in 0..62 { recipients[at].weight = 1 << (62 - at) }

  var earlier = Division { amount: 0, weight: 1 }
  var round = Division { amount: Int.max_value(), weight: recipients.sum(who => i128(who.weight)) }
  for edit who in recipients[..62] {
    cap = Int((i128(earlier.amount) * who.weight + earlier.weight - 1) / earlier.weight)
    who.cap = cap
    earlier = round
    round = Division { amount: round.amount - cap, weight: round.weight - who.weight }
  }

  recipients
}
