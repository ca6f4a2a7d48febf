// Puts a split's derivations into words.

part of splits

// The whole story, with a line for each round and each share. Rounds are numbered from 1 here.
pub fn Split.explain(self) -> Text {
  var lines: List<Text> = ["Splitting {@total}{request.in_steps(@step)}."]
  if @rounds.first() is some(first) {
    prove every share in @shares { share.amount >= 0 }
    prove 0
      <= @shares.sum(share => if share.basis is :no_weight { share.amount } else { 0 })
      <= @total
    weightless = @shares.sum(share => if share.basis is :no_weight { share.amount } else { 0 })
    if weightless > 0 {
      lines.push("The floors of those with no weight take {weightless}.")
    }

    if first.amount < @total - weightless {
      lines.push("The caps{@lowering_text()} have no room for the last {@leftover}.")
    }
  }

  for at, round in @rounds {
    lines.push("Round {at + 1} divides {round.amount} by a total weight of {round.weight}.")
  }

  lines.append(@derivations())
  if @leftover > 0 {
    lines.push("That leaves {@leftover}, which is less than a step.")
  }

  lines.join("\n")
}

// Words for when everyone with weight has all that its cap allows. A cap that was lowered may well
// have had room as it was given.
fn Split.lowering_text(self) -> Text {
  is_lowered =
    @shares.any(share => share.recipient.weight > 0 and share.recipient.cap != share.amount)
  if is_lowered { ", lowered to whole steps," } else { "" }
}

// One sentence for each share, in the same order, on how it was reached.
pub fn Split.derivations(self) -> List<Text> {
  claim result.size == @shares.size
  claim every at, share in @shares { @is_told_by(share, result[at]) }
  claim every at, share in @shares { result[at] == @derivation(share) }

  @shares.map(share => @derivation(share))
}

fn Split.derivation(self, share: Share) -> Text {
  proved require @shares.has(share)
  claim @is_told_by(share, result)

  proof only_remainders_tie(self, share)
  tie = tie_text(share.is_tied())
  "{keys.printable(share.recipient.key)} gets {share.amount}: {@reason_for(share)}{tie}."
}

fn tie_text(is_tied: Bool) -> Text {
  if is_tied { ", in a tie that goes to the earlier key" } else { "" }
}

fn Split.reason_for(self, share: Share) -> Text {
  proved require @shares.has(share)

  // So no reason can pass for the words about a tie.
  claim not result.ends_with("y")

  proof pinned_caps_exist(self, share)
  who = share.recipient
  match share.basis {
    :by_weight => "{@offer_text(@rounds.size - 1, who, share.exact)}{@rounding_text(share)}"
    :at_floor(pin) =>
      "{@offer_text(pin.round, who, pin.offered)}, so it's pinned at {floor_text(share)}"
    :at_cap(pin) =>
      "{@offer_text(pin.round, who, pin.offered)}, so it's pinned at {cap_text(share)}"
    :no_weight if who.floor == 0 => "it has no weight"
    :no_weight => "it has no weight, so it stays at {floor_text(share)}"
  }
}

fn Split.offer_text(self, round: Int, who: Recipient, offered: Fraction) -> Text {
  proved require 0 <= round < @rounds.size

  division = @rounds[round]
  "round {round + 1} offers {division.amount} × {who.weight}/{division.weight} = {offered}"
}

fn Split.rounding_text(self, share: Share) -> Text {
  remainder = share.exact.past_last_step(@step)
  if share.has_extra_step() {
    return ", and its remainder of {remainder} wins a leftover step"
  }

  if remainder.whole == 0 and remainder.numerator == 0 { return "" }
  ", and its remainder of {remainder} wins no leftover step"
}

fn floor_text(share: Share) -> Text {
  floor = share.recipient.floor
  "its floor of {floor}{if floor == share.amount { "" } else { ", raised to a whole step" }}"
}

fn cap_text(share: Share) -> Text {
  proved require share.recipient.cap is not none

  cap = share.recipient.cap else never
  "its cap of {cap}{if cap == share.amount { "" } else { ", lowered to a whole step" }}"
}
