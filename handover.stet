// Hands a split's leftover to a recipient that the caller names.

part of splits

// What everyone gets once the leftover is handed over, in the order that the recipients were given,
// and a sentence that accounts for the named recipient's amount.
pub type Handover { pub readonly amounts: List<Int>, pub readonly sentence: Text }

pub Handover is Equal

pub type HandoverProblem = unknown_key(Text) | above_cap(key: Text, amount: Int, cap: Int)

pub HandoverProblem is Shown {
  fn text(self) -> Text {
    match self {
      :unknown_key(key) => "no recipient has the key {keys.quoted(key)}"
      :above_cap(key, amount, cap) =>
        "{keys.quoted(key)} would get {amount} with the leftover, but has a cap of {cap}"
    }
  }
}

// Gives the recipient with this key the leftover on top of its share, unless that would pass its
// cap. Its amount needn't be whole steps, so the cap counts as it was given. The split doesn't
// change.
pub fn Split.hand_leftover_to(self, key: Str) -> Handover fails HandoverProblem {
  claim never panics
  claim terminates
  claim succeeds == any share in @shares {
    share.recipient.key == key
      and if share.recipient.cap is some(cap) { share.amount + @leftover <= cap }
  }

  claim if fails HandoverProblem(problem) { problem.is_true_of(self, key) }

  // The named recipient gets the leftover and is told so, and everyone else gets just their share.
  claim if succeeds {
    result.amounts.size == @shares.size and every at, share in @shares {
      result.amounts[at] == share.amount + if share.recipient.key == key { @leftover } else { 0 }
    }
  }

  claim if succeeds {
    every at, share in @shares {
      if share.recipient.key == key {
        result.sentence == handover_text(key, result.amounts[at], share.amount, @leftover)
      }
    }
  }

  // No unit is lost or made up, and nobody ends up outside their limits.
  claim if succeeds { result.amounts.sum() == @total }
  claim if succeeds {
    every at, share in @shares {
      result.amounts[at] >= share.recipient.floor
        and if share.recipient.cap is some(cap) { result.amounts[at] <= cap }
    }
  }

  named = @shares.find_where(share => share.recipient.key == key) else fail :unknown_key(key)
  share = @shares[named]
  amount = share.amount + @leftover
  if share.recipient.cap is some(cap) and amount > cap { fail :above_cap(key, amount, cap) }

  var amounts = @amounts()
  amounts[named] = amount
  Handover { amounts, sentence: handover_text(key, amount, share.amount, @leftover) }
}

fn handover_text(key: Str, amount: Int, share: Int, leftover: Int) -> Text {
  ending = if leftover == 0 { "there's no leftover" } else { "the leftover of {leftover}" }
  "{keys.printable(key)} gets {amount}: its share of {share}, and {ending}."
}
