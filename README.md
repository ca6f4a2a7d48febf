# splits
Splits a whole amount, such as cents, pixels or workers, among weighted recipients without losing a
unit. Each recipient may have a floor and a cap, and shares may come in steps. You get the shares
and how each was reached, or the reason that the limits can't be met.

Add it to your project with `stet add PATH_TO_THIS_FOLDER local/splits`.

```stet
import local/splits { Recipient }

fn main() {
  pay = splits.split(1000, [
    Recipient { key: "ann", weight: 5, cap: 300 },
    Recipient { key: "bo", weight: 3 },
    Recipient { key: "cy", weight: 2 },
    Recipient { key: "di", weight: 1, floor: 149 },
  ])

  Console.print("{pay.amounts()}")
  Console.print(pay.explain())

  // With a step, a piece of the total may be left over, and it's yours to place.
  coins = splits.split(
    103,
    [Recipient { key: "a", weight: 1 }, Recipient { key: "b", weight: 1 }],
    step: 5,
  )
  Console.print("{coins.amounts()}, and {coins.leftover} over")

  _ = splits.split(5, [Recipient { key: "a", weight: 1, floor: 6 }]) catch problem {
    Console.print("{problem}")
  }
}
```
```text
[300, 331, 220, 149]
Splitting 1000.
Round 1 divides 1000 by a total weight of 11.
Round 2 divides 700 by a total weight of 6.
Round 3 divides 551 by a total weight of 5.
ann gets 300: round 1 offers 1000 × 5/11 = 454 6/11, so it's pinned at its cap of 300.
bo gets 331: round 3 offers 551 × 3/5 = 330 3/5, and its remainder of 3/5 wins a leftover step.
cy gets 220: round 3 offers 551 × 2/5 = 220 2/5, and its remainder of 2/5 wins no leftover step.
di gets 149: round 2 offers 700 × 1/6 = 116 2/3, so it's pinned at its floor of 149.
[50, 50], and 3 over
the floors need 6, but the total is only 5
```
demo/main.stet has more, and `stet run demo/main.stet` builds and runs it.

## How it splits
1. Each floor is raised, and each cap lowered, to a multiple of the step. A recipient whose weight is
   0 gets just its floor.
2. The rest is divided by weight, in exact fractions. Those below their floors, or else those above
   their caps, are pinned there, whichever side is out by more. What's left is divided again among
   the others, until nobody breaks a limit. That gives each recipient's *exact value*.
3. Exact values are rounded down to whole steps, and the steps that are left go to the largest
   remainders. A tie goes to the key that's first in byte order, so "10" comes before "9".

The total, weights and limits may be any Ints from 0 up, and keys have to differ. A million
recipients take under a second and a few hundred megabytes.

| Name | What it is |
|-|-|
| `split(total, recipients, step = 1)` | Returns a `Split`, or fails with a `Problem`, which you can match or print |
| `Recipient` | `key`, `weight`, and optionally `floor` and `cap` |
| `Split` | `shares` and `amounts()`, in the order that you gave, `share_of(key)`, `leftover` and `rounds`. `derivations()` has a sentence for each share, and `explain()` the whole story |
| `Share` | `recipient`, `amount`, `exact`, `has_extra_step()`, and a `basis` of `:by_weight`, `:at_floor(pin)`, `:at_cap(pin)` or `:no_weight` |
| `Pin` | The `round` that pinned a share, as an index into `rounds`, and what it `offered` |
| `Division` | A round's `amount`, and the `weight` of those it's divided among |
| `Fraction` | `whole + numerator / denominator`, which is put in lowest terms only when it's printed |

## What's proved
For every input to `split`:
- There's one share for each recipient. The shares and the leftover add up to the total, and the
  leftover is smaller than a step.
- Every share is a multiple of the step, and within its floor and cap.
- Every exact value is the recipient's weight times one common rate, moved inside its limits from
  step 1, and its `basis` says whether it was moved. The exact values add up to the total, unless the
  limits have no room for the leftover, and then they add up to the rest.
- Every share is less than one step from its exact value.
- Nobody who's rounded down has a larger remainder than someone who's rounded up, or the same
  remainder and an earlier key.
- Reordering the recipients changes nobody's amount, nor whether the request is refused.
- A well-formed request is refused only if no amounts within step 1's limits could satisfy it, and a
  `Problem` is always true of the request.
- It ends, and doesn't panic or overflow, given enough memory.

## What's only tested
- The numbers in `rounds` and in each `Pin`, apart from the last round's rate.
- That reordering changes neither a derivation, nor which of several problems is reported.
- All wording, the printing of fractions, `amounts()` and `share_of`.
- Speed, and that there are few rounds (test/large.stet).

Amounts, exact values and refusals are also compared with a slow model, in tests/model.tests.
