# splits
This package divides a whole amount, such as cents, pixels or workers, among weighted recipients
without losing a unit to rounding. Each recipient may have a floor and a cap, and shares may come in
steps. You get the shares and how each was reached, or the reason that the limits can't be met. You can
also give someone the piece that's too small for a step, pay a split out in installments, and refund it.

## Making a split
Add the package to your project with `stet add PATH_TO_THIS_FOLDER local/splits`. That checks the proof
that it can't panic, which may take a minute the first time. Then give `split` a total and the recipients.

```stet
import local/splits { Recipient }

fn main() {
  friends = [Recipient { key: "ann", weight: 1 }, Recipient { key: "bo", weight: 2 }]
  Console.print("{splits.split(100, friends).amounts()}")
}
```
```text
[33, 67]
```
A `floor` is the least that a recipient may get, and a `cap` is the most. If you pass a `step`, every
share is a multiple of it. `explain()` tells how each share was reached.

```stet
import local/splits { Recipient }

fn main() {
  pay = splits.split(1000, [
    Recipient { key: "ann", weight: 5, cap: 300 },
    Recipient { key: "bo", weight: 3 },
    Recipient { key: "cy", weight: 2 },
    Recipient { key: "di", weight: 1, floor: 149 },
  ])
  Console.print(pay.explain())
}
```
```text
Splitting 1000.
Round 1 divides 1000 by a total weight of 11.
Round 2 divides 700 by a total weight of 6.
Round 3 divides 551 by a total weight of 5.
ann gets 300: round 1 offers 1000 × 5/11 = 454 6/11, so it's pinned at its cap of 300.
bo gets 331: round 3 offers 551 × 3/5 = 330 3/5, and its remainder of 3/5 wins a leftover step.
cy gets 220: round 3 offers 551 × 2/5 = 220 2/5, and its remainder of 2/5 wins no leftover step.
di gets 149: round 2 offers 700 × 1/6 = 116 2/3, so it's pinned at its floor of 149.
```
The total, weights and limits may be any Ints from 0 up, the step has to be at least 1, and the keys have
to differ. If they aren't so, or the limits can't be met, `split` fails with a `Problem` such as `the
floors need 6, but the total is only 5`. `stet run demo/main.stet` shows a tie, a step and a refusal.

### How it splits
1. Each floor is raised, and each cap is lowered, to a multiple of the step, which is the same for
   everyone. A recipient whose weight is 0 gets just its floor.
2. The rest is divided by weight, in exact fractions. Those below their floors, or else those above their
   caps, are pinned there, whichever side is out by more, or the floors if they're level. What's left is
   divided again among the others, until nobody breaks a limit. That gives each its *exact value*.
3. Exact values are rounded down to whole steps. The whole steps that remain are the *leftover steps*,
   and go to the largest remainders. A remainder is all that's over a whole step, and not just the
   fraction. A tie goes to the key that's first in byte order, so "10" comes before "9".

The split's *leftover* is a different thing from its leftover steps. It's the piece of the total that's
smaller than a step, and it's in no share.

A share is *tied* when its remainder is exactly that of a share that won a leftover step, and also of
one that didn't. So equal remainders that all win, or all lose, aren't tied.

**Exact values come from the limits as step 1 moved them,** so a share may be more than a step from
what the limits as given would offer. For 100 in steps of 10, weights of 11, 11, 69 and 9, and floors
of 11 on the first two, the shares are 20, 20, 50 and 10. The limits as given would offer the third 69.

A key may be any text. Where it's printed, a control character, a line separator or a mark that
changes the text's direction is written as its code, such as `\u{a}`, so a key can't add or hide a
line. A backslash that's followed by `u{` is written as `\u{5c}`, so different keys never print as the
same text. Nothing is escaped for HTML.

**Keys can still look alike or read like a sentence,** as `ann` with and without a zero-width space do,
or the key `ann gets 0: it has no weight. bo`. So a program should go by the key itself, and not by
the printed text.

| Name | What it is |
|-|-|
| `split(total, recipients, step = 1)` | Returns a `Split`, or fails with a `Problem`, which you can match or print |
| `Recipient` | `key`, `weight`, and optionally `floor` and `cap` |
| `Split` | `shares` and `amounts()`, in the order that you gave, `leftover` and `rounds`. `share_of(key)` looks through them all, so loop over `shares` to visit every one. `derivations()` has a sentence for each share, and `explain()` the whole story |
| `Share` | `recipient`, `amount`, `exact`, `is_tied()`, and a `basis` of `:by_weight`, `:at_floor(pin)`, `:at_cap(pin)` or `:no_weight`. `has_extra_step()` says whether it won a leftover step. `is_tied()` just reads the field `tied`, and doesn't look through the other shares |
| `Pin` | The `round` that pinned a share, as an index into `rounds`, and what it `offered` |
| `Division` | A round's `amount`, and the `weight` of those it's divided among |
| `Fraction` | `whole + numerator / denominator`, which is put in lowest terms only when it's printed. `==` compares the parts, so 1/2 isn't 2/4 |

## What's proved, and what's only tested
This section is about making a split. Handovers, installments and refunds have their own lists below.

**These are proved,** for every input to `split`:
- There's one share for each recipient. The shares and the leftover add up to the total, and the
  leftover is smaller than a step.
- Every share is a multiple of the step, within its floor and cap, and less than one step from its exact
  value.
- Every exact value is the recipient's weight times one common rate, unless that would break its floor
  or cap, moved inward to a whole step. Then it's that limit, and its `basis` says so. The exact values
  add up to the total, or to the total less the leftover if the limits have no room for that.
- Nobody who's rounded down has a larger remainder than someone who's rounded up, or the same
  remainder and an earlier key.
- `is_tied()` is true exactly when a share is tied, and never if it's pinned, or has no weight or no
  remainder. All tied shares have the same remainder, and those that won have the earlier keys.
- `rounds` and each `Pin` are a true record of step 2 above. A pin has its round and that round's offer,
  and every round but the last pins someone.
- `amounts()` has each share's amount, in the order that you gave. `share_of` finds the share with
  that key, and is none only if there isn't one. `has_extra_step()` says whether a share is above its
  exact value.
- `derivations()` has a sentence for each share, in order, that begins with its key and amount. If the
  share was set by weight and has a remainder, the sentence gives that remainder and whether it won a
  step. It ends with the words about a tie exactly when the share is tied.
- A request with distinct keys, no negative number and a step of at least 1 is refused only if no
  shares in whole steps could meet its limits. Here, someone with no weight may have only their floor,
  raised to a whole step.
- A `Problem` is always true of the request. Of several, it's the first in the order that NOTES.md gives.
- Reordering the recipients changes nobody's amount, exact value, basis or sentence, or whether
  they're tied. Nor does it change the rounds, the leftover, whether the request is refused, or the
  `Problem`.
- Different keys never print as the same text, and one with no unsafe character and no `\u{` prints as
  it is.

It's also proved that every call of the package ends, and doesn't panic or overflow, given enough memory.
That includes handing over, paying, explaining, and printing a fraction or any problem. Note two limits:
- A `Fraction`, a `Division` or an `Installment` that you build yourself is checked at run time, and
  panics if its numbers are out of range, as with a denominator of 0.
- Your own code can call the package and still prove `claim never panics` and use `must terminate`, as
  slow/caller.sh does. It can't use `must not panic`, which rejects some checks that the package still
  makes at run time, though they're proved never to fail.

**These are only tested:**
- A fraction prints as the right number, and the rest of a sentence has the right words. The tests work
  out every line of `explain()` afresh, for numbers of every size. A problem's message is tested to give
  that problem's numbers, and its words have only examples.
- Every sentence and refusal prints its key as described above, with the right codes.
- Reordering the recipients changes only the order of `explain()`'s lines.
- There are under 100 rounds, on four samples of a million recipients, one of which is made to need many.

The tests also compare splits, handovers and installments with slow models.

## Handing over the leftover
`hand_leftover_to(key)` gives that recipient the leftover on top of its share, so its amount needn't be
whole steps. Everyone else gets just their share. The `Handover` that it returns has everyone's `amounts`,
in the order that you gave, and one `sentence` about the named recipient.

```stet
import local/splits { Recipient }

fn main() {
  pair = [Recipient { key: "a", weight: 1 }, Recipient { key: "b", weight: 1 }]
  coins = splits.split(103, pair, step: 5)
  handover = coins.hand_leftover_to("b")
  Console.print("{coins.amounts()} and {coins.leftover} over becomes {handover.amounts}.")
  Console.print(handover.sentence)
}
```
```text
[50, 50] and 3 over becomes [50, 53].
b gets 53: its share of 50, and the leftover of 3.
```
The recipient may have no weight, so an account can be there only to collect the leftover. The split
doesn't change, so you can ask again with another key, and its installments still end with the leftover
held.

**A cap still applies,** as you gave it, and not lowered to a whole step. With a share of 50 and a
leftover of 3, a cap of 53 has room, but a cap of 52 is refused: `"b" would get 53 with the leftover,
but has a cap of 52`. A recipient with no cap can always take it. A key that names no recipient is
refused too, even if the leftover is 0. The `HandoverProblem` is `:above_cap(key, amount, cap)` or
`:unknown_key(key)`, which you can match or print.

**These are proved,** for every split and every key:
- When it's handed over, there's one amount for each recipient, in order. The named recipient gets its
  share and the leftover, and everyone else just their share.
- Those amounts add up to the total exactly, and each is within its recipient's floor and cap.
- It's refused exactly when no recipient has the key, or the share and the leftover together are more
  than that recipient's cap. The `HandoverProblem` has the right case, key and numbers.
- Reordering the recipients changes nobody's amount, nor the sentence, whether it's refused, or the
  `HandoverProblem`.

It's **only tested** that the sentence and a problem's message put their keys and numbers into the right
words.

## Installments
When the money arrives in parts, splitting each part drifts, and splitting the running total can take
money back. Pay the split out instead, one payment at a time. You needn't know the later ones.

```stet
import local/splits { Recipient }

fn main() {
  split = splits.split(14, [
    Recipient { key: "a", weight: 6 },
    Recipient { key: "b", weight: 6 },
    Recipient { key: "c", weight: 2 },
  ])

  var payout = split.payout()
  first = payout.pay(10)
  Console.print("{first.amounts()}, with {first.held} held and {first.to_come} to come")
  for sentence in payout.pay(1).derivations() { Console.print(sentence) }

  _ = payout.pay(4) catch problem { Console.print("{problem}") }
  Console.print("{payout.pay(3).amounts()}")
}
```
```text
[5, 4, 1], with 0 held and 4 to come
a gets 0, making 5 of 6: it's due 11 × 6/14 = 4 5/7, and it's already ahead.
b gets 1, making 5 of 6: it's due 11 × 6/14 = 4 5/7, and its next step, due at 11 2/3, is paid early.
c gets 0, making 1 of 2: it's due 11 × 2/14 = 1 4/7, and its next step, due at 14, waits.
the payment is 4, but only 3 is still to come
[1, 1, 1]
```
1. What's *paid* is all the payments so far, rounded down to whole steps. The rest is *held*, and joins
   the next payment. What's held at the end is the split's leftover.
2. A recipient's *due* is paid × its share ÷ the sum of the shares. So weights, floors and caps act
   only through the shares. Each running total is raised to its due, rounded down to a whole step, and
   one that's already higher stays.
3. The paid steps that remain are the *spare steps*. They go one each to those still below their due,
   first to whoever's next step falls due soonest. That step is *due at* (running total + step) × the
   sum of the shares ÷ its share. A tie goes to the earlier key.

A recipient that was still below its due is *tied* when its next step is due at exactly the same point
as one that this payment paid early, and one that it left waiting.

**To resume later,** store the split's request and each payment, and make them again in order. Their
sum isn't enough: with shares of 2, 2, 1 and 1, payments of 3 and 1 leave 2, 1, 1 and 0, but one
payment of 4 leaves 2, 2, 0 and 0.

| Name | What it is |
|-|-|
| `split.payout()` | Returns a `Payout` with nothing paid yet |
| `Payout` | `pay(payment)` returns a `Payment`, or fails with a `PaymentProblem` and changes nothing. It has the split's `total` and `step`, and the sum that it has `received` |
| `Payment` | `installments` and `amounts()`, in the order that you gave, `held`, `to_come`, `paid` and `sum_of_shares`. `derivations()` has a sentence for each installment. Later payments don't change it |
| `Installment` | `key`, `share`, the `amount` that it gets now, `running_total`, `due`, `is_tied()`, and a `standing` of `:no_share`, `:at_due`, `:already_ahead`, `:paid_early(due_at)` or `:waiting(due_at)` |
| `PaymentProblem` | `:negative_payment(payment)` or `:payment_too_large(payment, to_come)`, which you can match or print |

**These are proved,** for every split and every run of payments:
- After each payment, the running totals and what's held add up to the payments. Each installment and
  running total is a whole number of the split's own steps, and each running total is less than one
  such step from its due.
- No payment takes anything back, or takes anyone past their share. Once the total is in, everyone has
  exactly their share.
- There's one installment for each recipient, in order. Its amount, running total, due and standing
  follow the three rules above, and `is_tied()` is true exactly when it's tied.
- A payment is refused exactly when it's negative or more than is still to come. The `PaymentProblem`
  has the right case and numbers, and the payout is left as it was.
- Reordering the recipients changes nobody's installment, tie or sentence.

The words and numbers in an installment's sentence are **only tested,** and a `PaymentProblem`'s message
has only examples.

## Refunds
This recipe is for any mix of payments and refunds. It keeps track of each recipient's *holding*, which is
all that it was given, with any leftover, less all that it has returned. A payment's `held` is a different
thing, since no recipient has been given that.

1. Refunds are paid out as installments of a split of the holdings' sum, with the holdings as its weights.
   Floors and caps play no part.
2. Refunds in a row share one payout. After a payment or a handover, the next refund starts afresh from
   the holdings as they are then.
3. They come in the split's steps, or in steps of 1 once a leftover above 0 has been handed over. A piece
   smaller than a step stays in the ledger's `waiting` and joins the next refund, even if a payment comes
   between. That has nothing to do with an installment's standing of `:waiting`.
4. All that was received can be refunded, including a piece that no recipient has been given. That piece
   stays in `waiting` too, since a later payment would still give it to someone.

`Ledger` isn't part of the package, so copy it from here or from demo/refunds.stet.

```stet
// Pays a split out, and takes refunds from its recipients' holdings.

import local/splits { Payout, Recipient, Split }

pub type LedgerProblem = refund_out_of_range | leftover_not_in_hand

// A payment, a handover or a refund returns how much goes to each recipient, or comes back from it.
pub data Ledger {
  split: Split,
  payout: Payout,
  holdings: List<Int>,  // All that each was given, less all that it has returned.
  refunded: Int = 0,    // All that has gone back to the payer.
  waiting: Int = 0,     // The piece of that which no recipient has returned.
  is_handed_over: Bool = false,
  refunds: Payout? = none,  // The payout of the holdings, which refunds in a row share.
}

pub fn Ledger.new(split: Split) -> Ledger {
  Ledger { split, payout: split.payout(), holdings: List.filled(split.shares.size, 0) }
}

pub fn Ledger.pay(edit self, payment: Int) -> List<Int> {
  amounts = @payout.pay(payment).amounts()
  @give(amounts)
  amounts
}

pub fn Ledger.hand_leftover_to(edit self, key: Str) -> List<Int> {
  handover = @split.hand_leftover_to(key)
  if @split.leftover > 0 {
    if not @has_leftover_in_hand() { fail LedgerProblem.leftover_not_in_hand }
    @is_handed_over = true
  }

  amounts = List.filled_by(@holdings.size, at => handover.amounts[at] - @split.shares[at].amount)
  @give(amounts)
  amounts
}

pub fn Ledger.refund(edit self, amount: Int) -> List<Int> {
  if amount < 0 or amount > @balance() { fail LedgerProblem.refund_out_of_range }

  // Once a leftover is among the holdings, they aren't all whole steps of the split.
  step = if @is_handed_over { 1 } else { @split.step }
  owed = @waiting + amount
  @waiting = owed % step
  @refunded += amount
  @take_back(owed - @waiting, step)
}

// What the payer has paid, and hasn't had back.
fn Ledger.balance(self) -> Int { @payout.received - @refunded }

// If it isn't in hand, whoever took the leftover would hold money that isn't there.
fn Ledger.has_leftover_in_hand(self) -> Bool {
  // It's the last piece of the total to come in.
  if @payout.received != @split.total { return false }

  // A full refund gave it back to the payer.
  if @balance() <= 0 { return false }

  // Whoever took it the first time has it.
  not @is_handed_over
}

fn Ledger.give(edit self, amounts: [Int]) {
  @holdings = List.filled_by(amounts.size, at => @holdings[at] + amounts[at])
  @refunds = none  // That was a payout of the old holdings.
}

// Takes whole steps from the recipients, as the next installment of a split of their holdings.
fn Ledger.take_back(edit self, amount: Int, step: Int) -> List<Int> {
  var row = @refunds.take() else splits.split(@holdings.sum(), @holders(), step).payout()
  amounts = row.pay(amount).amounts()
  @holdings = List.filled_by(amounts.size, at => @holdings[at] - amounts[at])
  @refunds = row
  amounts
}

// With no floors or caps, a split of the holdings' sum gives each of these exactly its holding.
// It's public only so that the recipe's proof can call it, and your copy can keep it private.
pub fn Ledger.holders(self) -> List<Recipient> {
  List.filled_by(@holdings.size, at => Recipient {
    key: @split.shares[at].recipient.key,
    weight: @holdings[at],
  })
}

fn main() {
  split = splits.split(
    103,
    [
      Recipient { key: "a", weight: 1 },
      Recipient { key: "b", weight: 1 },
      Recipient { key: "house", weight: 0 },
    ],
    step: 5,
  )

  var ledger = Ledger(split)
  Console.print("Paying 22 gives {ledger.pay(22)}.")
  Console.print("Refunding 7 takes {ledger.refund(7)}, and {ledger.waiting} waits.")
  Console.print("Paying 81 gives {ledger.pay(81)}.")
  Console.print("Refunding 3 takes {ledger.refund(3)}.")
  Console.print("Handing over the leftover gives {ledger.hand_leftover_to("house")}.")
  Console.print("Refunding 40 takes {ledger.refund(40)}.")
  Console.print("Refunding 53 takes {ledger.refund(53)}, which leaves {ledger.holdings}.")
}
```
```text
Paying 22 gives [10, 10, 0].
Refunding 7 takes [5, 0, 0], and 2 waits.
Paying 81 gives [40, 40, 0].
Refunding 3 takes [0, 5, 0].
Handing over the leftover gives [0, 0, 3].
Refunding 40 takes [20, 19, 1].
Refunding 53 takes [25, 26, 2], which leaves [0, 0, 0].
```
**A refund doesn't reopen the payout,** so what's still to come stays the same. If 1 of 3 is paid and
then refunded, the payout takes only 2 more, and shares them out as if there had been no refund.

`Ledger` refuses to hand over a leftover above 0 before the whole total is in, after a full refund, or a
second time. To resume a `Ledger` later, make its payments, handovers and refunds again in order.

**These are proved,** through any mix of payments, handovers and refunds:
- Nobody returns more than they hold, and once all that was received is refunded, everyone holds 0.
- A refund is refused exactly when it's negative, or more than was received and not yet refunded. A call
  that's refused changes nothing, and a refund never changes the payout.

It's **only tested** who returns how much of a refund, that only a piece smaller than a step waits, which
handovers `Ledger` refuses, and that it doesn't panic.

## Time and memory
A split's time depends on the keys and the limits. A payment's time doesn't grow with its amount, or with
how many came before. These times are for a million recipients on one 4-core machine, built by
`stet build`. The scripts test/large_*.stet print them, and each needs up to about 750 MB. No test limits
time or memory.

| Call | Time |
|-|-|
| A split, with keys of 25 bytes | 1 to 4 s |
| A split and its explanation, with short keys and everyone tied | about 1 s |
| A handover | about 40 ms |
| A payment | 0.3 to 0.7 s, which is less than its split |
| A refund that starts afresh, and so makes a new split | about 2 s |

## Working on the package
NOTES.md has the rules that must always hold. A module x.stet has its code and claims, x_rules.stet has
the terms of its public claims, and proofs/ has the lemmas. proved.stet has the laws that take several
calls, such as those about order, and demo/refunds_proof.stet proves the recipe.

- tests/ has the tests that call the package as a user would, and the slow models. `stet test` runs them,
  along with each x.tests, which stands beside the module that it tests.
- test/ has scripts, which `stet test --scripts` adds. They check a million recipients, which calls are
  public, and the examples on this page.
- slow/ has scripts that nothing runs for you, so run both from the project's top after you change the
  package's code, claims or proofs. slow/slips.sh checks that two planted mistakes still fail a proof.
  slow/caller.sh checks that a caller's own proofs still pass, and it alone guards the workarounds that
  are marked in `installments_for`, `with_codes` and `amount_to_divide`.
