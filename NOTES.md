# Notes

## Open questions about the spec
- **May a total be negative?** "A whole amount" is read as 0 or more, since a floor or a cap on a
  negative share could mean either its size or its value. A negative total is refused. For a refund,
  split the size of it and negate the shares.
- **What does a limit mean if it isn't a multiple of the step?** Shares are always whole steps, so a
  floor is raised and a cap is lowered to the next multiple, and exact values are worked out from
  those. From the limits as given, "within one step" couldn't always hold: with 200 in steps of 10,
  ten floors of 1 take 100 from an eleventh recipient whose exact value would be 190. But this
  can also miss where it could hold. For 100 in steps of 10, weights of 11, 11, 69 and 9 and floors of
  11 on the first two, the shares are 20, 20, 50 and 10. The third is 19 from the 69 that the limits
  as given would offer it, while 20, 20, 60 and 0 are all within a step.
- **Does the piece that's smaller than a step count toward the exact values?** It does, so that
  they're parts of the total that was given. That can move a step: by weights of 7 and 3 in steps of
  10, a total of 20 gives 10 and 10, but 29 gives 20 and 0. If the piece were set aside first, both
  would give 10 and 10.
- **May a recipient with no weight take what the others have no room for?** No, it gets only its
  floor. So 10 between a weight of 1 with a cap of 5 and a weight of 0 is refused, though 5 and 5
  would break no limit. The alternative is to divide the excess equally among those with no weight.
- **Should a derivation say that a tie was settled by key?** It says only whether the remainder won a
  step, so two recipients can be told that the same remainder won and lost. The alternative is to add
  words about the tie to those sentences.
- **Is there one step size, or one for each recipient?** One for each split, since the spec speaks of
  "leftover steps" that can go to anyone, and of one "piece smaller than a step".

## Rules that must always hold
1. No unit is lost or made up: the shares and the leftover add up to the total, and the leftover is
   smaller than a step.
2. Nobody gets less than their floor, more than their cap, or a part of a step.
3. Everyone is paid at the same rate for their weight, unless that rate would break their limit.
4. Every share is less than one step from its exact value.
5. Leftover steps go to the largest remainders, and a tie goes to the earlier key.
6. Reordering the recipients changes no share, derivation or refusal.
7. A split is refused only if its input is invalid or its limits can't be met, and the refusal says
   why.
8. A derivation is true: its rounds, pins and remainder are the ones that gave the share. No key can
   add a line to an explanation or a refusal, or hide one.
9. No request makes the package panic or hang, in splitting or in explaining.

## Other rules
- 103 by equal weights in steps of 5 has exact values of 51 1/2, shares of 50 and a leftover of 3.
  Only where the caps, lowered to whole steps, have no room for all of that leftover do the exact
  values add up to less than the total.
- A recipient whose exact value lands on its limit isn't pinned. Only one that would break it is.
- If floors and caps are out by as much in a round, that round pins the floors.
- If there are no recipients, or none has any weight, a split succeeds only when less than a step is
  left after the floors.
- If a request has several faults, the one reported is the first of: the total, the step, a repeated
  key, a recipient's own numbers, the floors together, the caps together. Among recipients it's the
  one with the earliest key. Of one recipient's faults it's the first of: its weight, its floor, a
  floor above its cap, no multiple of the step between them.
