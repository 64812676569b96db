# Notes

## Open questions
The spec is silent on these. Each has the answer that the program gives today.

- **Does spare judging in one division pay for another?** No. A round counts in the one division that
  its record names. That's the pledged division, unless staff name another when they record it.
- **What does a late drop cost?** The entry fee stays, and the division's `late_drop_fee` is added.
  That goes for a team that was entered after the deadline too.
- **Is a missed round fined if the school covers what it owes anyway?** Yes, since the tournament
  planned on that judge. A division that doesn't want this sets `missed_round_fee` to 0.
- **Who pays when a hired judge doesn't come?** The school pays no hire fee and no fine. But nobody
  served, so the round stays uncovered unless someone else covers it.
- **Who says which divisions a judge may judge?** The coach who registers them. After that, only staff.
- **How is a bill sent?** It's stored, and the school's coaches read it from the API. No mail goes
  out, and payments aren't tracked.

## Rules that must always hold
1. A judge's round counts for one school, and only in a division that they may judge.
2. A judge who was present but unused gets the same credit as one who judged.
3. Dropping a team after the deadline never reduces the judging that its school owes.
4. Each round that a school owes is settled once: served, hired or uncovered. It never pays for a
   round that it covered, or didn't owe.
5. A bill's total is the sum of its lines, and a final bill never changes once it's sent.
6. A coach sees and changes only their own school, and can't give it credit for a round.
