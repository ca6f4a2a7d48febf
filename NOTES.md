# Notes

## Rules that must always hold
1. No unit is lost or made up. The shares and the leftover add up to the total, and the leftover is
   smaller than a step. A handover's amounts add up to the total exactly. After every payment, the
   running totals and what's held add up to the payments.
2. No share or handover gives anyone less than their floor or more than their cap. Shares and running
   totals are whole numbers of the split's own steps. Only the recipient who's named to take the
   leftover gets a part of a step.
3. The exact values give everyone the same rate for their weight, unless that rate would break their
   limit. Every share is less than one step from its exact value.
4. Leftover steps go to the largest remainders, and a tie goes to the earlier key. A remainder is all
   that's over a whole step. A share is said to be tied, by its sentence and by `is_tied()`, exactly when
   its remainder is that of a share that won a leftover step, and also of one that didn't. So a share
   that's pinned, or has no weight or no remainder, is never tied.
5. A derivation is true: its rounds, pins and remainder are the ones that gave the share.
6. A handover gives the named recipient its share and the whole leftover, and everyone else just their
   share.
7. Each running total is less than one step from its due. No payment takes anything back, or takes
   anyone past their share. Once the total is in, everyone has exactly their share.
8. A payment first raises each running total to its due, rounded down to a whole step. The spare steps
   that remain go one each to those still below their due, first to whoever's next step falls due
   soonest, and a tie goes to the earlier key. An installment is said to be tied exactly when its
   recipient was still below its due, and its next step is due at the same point as one that this
   payment paid early and one that it left waiting.
9. A refusal says why, and changes nothing. These are the only reasons for one:
   - A split's input is invalid, or its limits can't be met.
   - A handover's key names no recipient, even with no leftover, or the share and the leftover together
     are more than that recipient's cap as it was given.
   - A payment is negative, or more than is still to come.
10. The same request and payments always give the same answers, in whatever order the recipients come.
    That goes for every amount, tie, derivation, sentence and refusal.
11. No key can add a line to an explanation or a refusal, or hide one. Different keys never print as
    the same text.
12. No request, payment or key makes the package panic or hang. A payment's time doesn't grow with its
    amount, or with how many came before.
13. By README.md's recipe for refunds, nobody ever returns more than they hold, and once all that was
    received is refunded, everyone holds 0. So the recipe refuses to hand over a leftover above 0 before
    the whole total is in, after a full refund, or a second time.

## Other rules
- The leftover counts toward the exact values, so it can move a step. By weights of 7 and 3 in steps of
  10, a total of 20 gives 10 and 10, but 29 gives 20 and 0.
- A recipient with no weight takes nothing beyond its floor, even if the request is then refused. So 10
  between a weight of 1 with a cap of 5 and a weight of 0 is refused, though 5 and 5 would break no
  limit. If there are no recipients, or none has any weight, a split succeeds only when less than a step
  is left after the floors.
- A recipient whose exact value lands on its limit isn't pinned. Only one that would break it is.
- If a request has several faults, the one reported is the first of: the total, the step, a repeated
  key, a recipient's own numbers, the floors together, the caps together. Among recipients it's the
  one with the earliest key. Of one recipient's faults it's the first of: its weight, its floor, a
  floor above its cap, no multiple of the step between them.
- A handover can take someone more than a step from their exact value. 9 in steps of 5 among three
  equals has exact values of 3, and naming the one whose share is 5 gives it all 9.
- What's still to come counts the split's leftover.
- A floor isn't paid first, so a running total may be below it until the total is in.
- A tie belongs to the payment that settled it. One that pays no step early, such as a payment of 0,
  has no ties, and says of those who were paid early before that they're already ahead.
- In the recipe for refunds, even a payment of 0 or a handover of 0 makes the next refund start afresh.
- The recipe hands a leftover over whole, even if a part of it has been refunded. That part waits, and
  joins the next refund.
