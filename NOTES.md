# Notes

## Open questions about the spec
- When may a leftover be handed over, in the recipe for refunds? The ticket doesn't say. Before the
  whole total is in, after all of it is refunded or a second time, someone would still hold it once
  everything was refunded. So rule 19 stands, and the recipe refuses just those handovers, if the
  leftover is above 0. `hand_leftover_to` itself knows nothing of payments.

## Rules that must always hold
1. No unit is lost or made up: the shares and the leftover add up to the total, and the leftover is
   smaller than a step. When it's handed over, the amounts add up to the total exactly.
2. Nobody gets less than their floor or more than their cap. Nobody gets a part of a step, except the
   recipient who's named to take the leftover.
3. Everyone is paid at the same rate for their weight, unless that rate would break their limit.
4. Every share is less than one step from its exact value.
5. A split's leftover steps go to the largest remainders, and a tie goes to the earlier key.
6. Reordering the recipients changes no share, installment, derivation or refusal, nor who is tied.
   Nor does it change anyone's amount in a handover, its sentence or its refusal.
7. A split is refused only if its input is invalid or its limits can't be met, and the refusal says
   why.
8. A derivation is true: its rounds, pins and remainder are the ones that gave the share. No key can
   add a line to an explanation or a refusal, or hide one.
9. No request, payment or key makes the package panic or hang, in splitting, paying, handing over or
   explaining.
10. A share is said to be tied, by its sentence and by `is_tied()`, exactly when its remainder is that
    of a share that won a leftover step, and also of one that didn't. The remainder is all that's over
    a whole step. A share that's pinned, or has no weight or no remainder, is never tied.
11. After every payment, the running totals and what's held add up to the payments, and each running
    total is a whole number of the split's own steps, and less than one step from its due.
12. No payment takes anything back, or takes anyone past their share. Once the total is in, everyone
    has exactly their share.
13. A payment first raises each running total to its due, rounded down to a whole step. The paid steps
    that remain go one each to those still below their due, first to whoever's next step falls due
    soonest, and a tie goes to the earlier key.
14. An installment is said to be tied exactly when its recipient was still below its due, and its
    next step is due at the same point as one that this payment paid early and one that it left
    waiting.
15. A payment is refused only if it's negative or more than is still to come, and then it changes
    nothing.
16. The same split and payments always give the same answers. A payment's time doesn't grow with its
    amount, or with how many came before.
17. A handover gives the named recipient its share and the whole leftover, and everyone else just their
    share. The split itself doesn't change.
18. A handover is refused only if its key names no recipient, even with no leftover, or if the share
    and the leftover together are more than that recipient's cap as it was given.
19. By README.md's recipe for refunds, nobody ever returns more than they hold, and once all that was
    received is refunded, everyone holds 0.
20. Different keys never print as the same text.

## Other rules
- A negative total is refused. To take money back, follow README.md's recipe for refunds.
- A limit moves inward to a whole step, so a floor is raised and a cap is lowered. Exact values come
  from the moved limits.
- The piece that's smaller than a step counts toward the exact values. That can move a step: by
  weights of 7 and 3 in steps of 10, a total of 20 gives 10 and 10, but 29 gives 20 and 0.
- The share of a recipient with no weight is only its floor, even if the request is then refused. So 10
  between a weight of 1 with a cap of 5 and a weight of 0 is refused, though 5 and 5 would break no
  limit.
- A split has one step, which is the same for every recipient.
- 103 by equal weights in steps of 5 has exact values of 51 1/2, shares of 50 and a leftover of 3.
  Only where the caps, lowered to whole steps, have no room for all of that leftover do the exact
  values add up to less than the total.
- A recipient whose exact value lands on its limit isn't pinned. Only one that would break it is.
- If floors and caps are out by as much in a round, that round pins the floors.
- If there are no recipients, or none has any weight, a split succeeds only when less than a step is
  left after the floors.
- If a request has several faults, the one reported is the first of: the total, the step, a repeated
  key, a recipient's own numbers, the floors together, the caps together. Among recipients it's the
  one with the earliest key. Of one recipient's faults it's the first of: its weight, its floor, a
  floor above its cap, no multiple of the step between them.
- What's still to come counts the split's leftover, so the last payment leaves just that held.
- Floors and caps act on installments only through the shares. So a floor isn't paid first, and a
  running total may be below it until the total is in.
- A tie belongs to the payment that settled it. One that pays no step early, such as a payment of 0,
  has no ties, and says of those who were paid early before that they're already ahead.
- Rules 3 and 4 are about shares, and a leftover that's handed over comes on top. So 9 in steps of 5
  among three equals has exact values of 3, and naming the one whose share is 5 gives it all 9.
- In the recipe for refunds, a payment of 0 or a handover of 0 also makes the next refund start afresh.
  A call that's refused changes nothing.
- A leftover is handed over whole, even if a part of it has been refunded. That part waits, and joins
  the next refund.
