// Hands a split's leftover to a recipient that the caller names.

part of splits

// What everyone gets once the leftover is handed over, in the order that the recipients were given,
// and a sentence that accounts for the named recipient's amount.
pub type Handover { pub readonly amounts: List<Int>, pub readonly sentence: Text }

pub Handover is Equal

pub type HandoverProblem = unknown_key(Text) | above_cap(key: Text, amount: Int, cap: Int)

pub HandoverProblem is Shown {
  fn text(self) -> Text {
    match self {
      :unknown_key(key) => "no recipient has the key {request.quoted(key)}"
      :above_cap(key, amount, cap) =>
        "{request.quoted(key)} would get {amount} with the leftover, but has a cap of {cap}"
    }
  }
}

// Gives the recipient with this key the leftover on top of its share, unless that would pass its
// cap. Its amount needn't be whole steps, so the cap counts as it was given. The split doesn't
// change.
pub fn Split.hand_leftover_to(self, key: Str) -> Handover fails HandoverProblem {
  named = @shares.find_where(share => share.recipient.key == key) else fail :unknown_key(key)
  share = @shares[named]
  amount = share.amount + @leftover
  if share.recipient.cap is some(cap) and amount > cap { fail :above_cap(key, amount, cap) }

  var amounts = @amounts()
  amounts[named] = amount
  ending = if @leftover == 0 { "there's no leftover" } else { "the leftover of {@leftover}" }
  sentence = "{request.printable(key)} gets {amount}: its share of {share.amount}, and {ending}."
  Handover { amounts, sentence }
}
