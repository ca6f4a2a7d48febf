# Reviews
The owner has settled all eleven questions below. Questions 3, 9 and 10 led to README.md's recipe for
refunds, and 11 to printing different keys differently. The rest stay as the package works. Both slips
now fail a proof (slow/slips.sh).

## 2027-01-07, at 0aa8f38
**No bug found.**

### What was tried
All of it ran in a separate program that added the package with `stet add`.
- 100,000 random requests, each with handovers and a run of payments, against a model in Python's
  exact fractions. Every amount, tie, sentence and refusal agreed. They had up to 40 recipients in any
  order, numbers up to the largest Int, keys outside ASCII, many ties, and payments of 0, below 0 and
  too much.
- The ticket's cases and README.md's two programs, no recipients, an empty key, and the smallest Int
  as a total, a step and a cap.
- Every Unicode character as a key. Controls, line separators and direction marks print as codes.
- A million recipients who are all tied, or have huge weights, a ladder of caps, mixed limits, one
  repeated key or all a fault, and 100,000 with keys of 1,000 bytes. No call took over 3 s.

### For the owner to decide
README.md or NOTES.md names each of these, so none is a bug, but each could hurt a user.
1. **May a share be more than a step from what the limits as given would offer?** 100 in steps of 10,
   with weights of 11, 11, 69 and 9 and floors of 11 on the first two, gives 20, 20, 50, 10. The third
   is 19 short of its 69, though 20, 20, 60, 0 would keep everyone within a step. SPEC.md's "within one
   step of its exact value" holds only because exact values come from the limits moved to whole steps.
2. **May a leftover pass a cap?** The ticket refuses only an unknown key. But for 103 in steps of 5
   between two equals with caps of 52, naming either is refused, so nobody can take the 3. Allowing it
   would break SPEC.md's rule on limits. This is the open question in NOTES.md.
3. **Should installments and refunds know of a handover?** For 103 in steps of 5 among a, b and a house
   with no weight, the handover gives the house 3. Paying all 103 out says `house gets 0: it has no
   share.` and holds the 3. A full refund by README.md's recipe is that same payout, so it gets back
   only 100. The caller has to move the 3 by hand.
4. **Should a payout be something that a caller can save?** With shares of 2, 2, 1 and 1, payments of 3
   and 1 leave 2, 1, 1, 0, but one of 4 leaves 2, 2, 0, 0. So a caller who resumes from the sum alone
   ends up paying the third twice and the second short, with no warning. Likewise, refunding 3 from the
   whole split after that one payment of 4 asks the third for a unit that it never got.
5. **Should the leftover count toward the exact values?** By weights of 7 and 3 in steps of 10, a total
   of 20 gives 10, 10, but 29 gives 20, 0. The same 20 is shared out, and the second loses all of its
   share. Handing the leftover to the first then gives 29, 0.
6. **Should floors be paid first?** 100 by weights of 1 and 9, with a floor of 50 on the first, gives 50,
   50. A payment of 50 gives 25, 25, so if payments stop there, the first is left below its floor.
7. **Should someone with no weight take what the caps leave?** 10 between a weight of 1 with a cap of 5
   and a weight of 0 is refused, though 5, 5 breaks no limit.
8. **Should `==` compare fractions by value?** The exact values of 1 split by weights of 1, 1 and of
   2, 2 both print as 1/2, but aren't equal.

### What's called proved
Two slips, each made in a scratch copy, broke a rule that README.md called proved, and `stet prove`
still passed. The tests caught both, and the committed code has neither.
- With `step: 1` in payout.stet's `progress_at`, running totals needn't be whole steps. The claims get
  their step from that same helper.
- With `not @tied` in `Installment.is_tied`, every answer is wrong. The claims name only the field.

## 2027-01-07, a second look, at 1406957
**No bug found.** This one looked where the review above didn't.

### What was tried
It ran in a separate program that added the package with `stet add`.
- Every possible run of payments for 3,839 small sets of shares, in steps of 1 and of 3, which is 3.6
  million payments. Each added up, kept pace in the split's own step and took nothing back. At every
  point, README.md's split for refunding a part had exactly the running totals as its shares.
- 300,000 requests built from a known answer, with floors and caps between steps. All gave that answer.
  Nothing changed on scaling the weights or the unit, setting the largest Int as a cap, or adding
  someone with no weight or no room.
- 20,000 requests with handovers and payments, as a development, ordinary and release build, and as
  JavaScript and Wasm. They had numbers around 2^31, 2^53 and 2^63, and keys that sort differently in
  UTF-16. All five printed the same bytes.
- Ten ways for a caller to change or forge a `Split` or a `Payout`, or reach inside one. None compiles.
  A request and its payments that were saved as JSON resume to an equal payout.
- A million recipients in eight more shapes, among them floors and caps that are pinned by turns, and
  one key of 30 MB. No call took over 1.5 s. The demo, slow/caller.sh and `stet release` pass too.

### For the owner to decide
Every call here answers as it's documented to, but a user could be hurt. The eight above are still open.

9. **Should README.md's recipe for refunds cover a payment that comes after a refund?** Split 3 equally
   among a, b and c. A payment of 1 goes to a, and a refund of 1 comes from a. The next payment of 1
   goes to b. Refunding 1 "from a split of that part, with the running totals as its weights" then asks
   a again, since running totals know nothing of refunds. So a got 1 and returns 2, while b keeps its 1,
   with no warning. The payout also takes only 1 more, though the payer now owes all 3.
10. **Should that recipe say to drop the floors and caps?** 100 by weights of 1 and 9, with a floor of 50
    on the first, pays 25, 25 of a payment of 50. A caller who changes just the weights, as the recipe
    says, is told to take back 50, 0. Without the floor it's 25, 25.
11. **Should different keys always print differently?** A key with a line break and one with the text
    `\u{a}` in its place print the same. So, to the eye, do `ann` with and without a zero-width space.
    And a key can begin its own line with a false sentence about someone else: `ann gets 0: it has no
    weight. bo gets 50: round 1 offers 100 × 1/2 = 50.` The amounts are right, and no line is added.
