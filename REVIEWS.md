# Reviews

## 2027-01-07, at 0aa8f38
**No bug found.**

### What was tried
All of it ran in a separate program that added the package with `stet add`.
- 100,000 random requests, each with handovers and a run of payments, against a model in Python's
  exact fractions. Every amount, tie, sentence and refusal agreed. They had up to 40 recipients in any
  order, numbers up to the largest Int, keys outside ASCII, many ties, and payments of 0, below 0 and
  too much.
- The ticket's cases and README.md's two programs, no recipients, an empty key, and the smallest Int
  as a total, a step and a cap.
- Every Unicode character as a key. Controls, line separators and direction marks print as codes.
- A million recipients who are all tied, or have huge weights, a ladder of caps, mixed limits, one
  repeated key or all a fault, and 100,000 with keys of 1,000 bytes. No call took over 3 s.

### For the owner to decide
README.md or NOTES.md names each of these, so none is a bug, but each could hurt a user.
1. **May a share be more than a step from what the limits as given would offer?** 100 in steps of 10,
   with weights of 11, 11, 69 and 9 and floors of 11 on the first two, gives 20, 20, 50, 10. The third
   is 19 short of its 69, though 20, 20, 60, 0 would keep everyone within a step. SPEC.md's "within one
   step of its exact value" holds only because exact values come from the limits moved to whole steps.
2. **May a leftover pass a cap?** The ticket refuses only an unknown key. But for 103 in steps of 5
   between two equals with caps of 52, naming either is refused, so nobody can take the 3. Allowing it
   would break SPEC.md's rule on limits. This is the open question in NOTES.md.
3. **Should installments and refunds know of a handover?** For 103 in steps of 5 among a, b and a house
   with no weight, the handover gives the house 3. Paying all 103 out says `house gets 0: it has no
   share.` and holds the 3. A full refund by README.md's recipe is that same payout, so it gets back
   only 100. The caller has to move the 3 by hand.
4. **Should a payout be something that a caller can save?** With shares of 2, 2, 1 and 1, payments of 3
   and 1 leave 2, 1, 1, 0, but one of 4 leaves 2, 2, 0, 0. So a caller who resumes from the sum alone
   ends up paying the third twice and the second short, with no warning. Likewise, refunding 3 from the
   whole split after that one payment of 4 asks the third for a unit that it never got.
5. **Should the leftover count toward the exact values?** By weights of 7 and 3 in steps of 10, a total
   of 20 gives 10, 10, but 29 gives 20, 0. The same 20 is shared out, and the second loses all of its
   share. Handing the leftover to the first then gives 29, 0.
6. **Should floors be paid first?** 100 by weights of 1 and 9, with a floor of 50 on the first, gives 50,
   50. A payment of 50 gives 25, 25, so if payments stop there, the first is left below its floor.
7. **Should someone with no weight take what the caps leave?** 10 between a weight of 1 with a cap of 5
   and a weight of 0 is refused, though 5, 5 breaks no limit.
8. **Should `==` compare fractions by value?** The exact values of 1 split by weights of 1, 1 and of
   2, 2 both print as 1/2, but aren't equal.

### What's called proved
Two slips, each made in a scratch copy, broke a rule that README.md called proved, and `stet prove`
still passed. The tests caught both, and the committed code has neither.
- With `step: 1` in payout.stet's `progress_at`, running totals needn't be whole steps. The claims get
  their step from that same helper.
- With `not @tied` in `Installment.is_tied`, every answer is wrong. The claims name only the field.
