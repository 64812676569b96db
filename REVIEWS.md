# Reviews

## 2027-01-09, at 1508e76
**No bug was found.**

### What was tried
All of it ran against the built server, on Postgres.
- 50 random tournaments of 260 steps, compared with a separate model of SPEC.md and NOTES.md: drops,
  moves, pledges, hires, seats, substitutes, waivers, payments, refunds, shortages and bills.
- Odd names, addresses, amounts, dates, ids, cursors and patches, and changes while a bill stands.
- Substitutions by a stranger, repeated with a key after a refusal and after a restart, half sent as a
  round starts, and cut off by killing the server. They were also raced with each other on two servers,
  and with a withdrawal, a pledge, a record and the loss of a division. Each was whole or not at all.
- 40 schools writing at once, and slow/largest.py, where the slowest timed reply took 0.4 s.
- Requests that were half sent when their token was revoked. They get 401, or 409 `already_done` if they
  repeat an earlier write. Neither gives data or changes anything.

### For the owner to decide
README.md or NOTES.md names each of these, and each was seen. The ones that could hurt most come first.
The terms are those of the substitutes ticket: two teams owe 6 rounds, and the fees are 60 for an entry, 15
for a late drop, 10 for a missed round, 25 for a hire and 40 for an uncovered round.

1. **A coach's substitution leaves a shared judge's other rounds behind, and nobody is told.** Ash's Pat
   has rounds 1 to 3 for Ash, and staff pledge Pat for Birch in 4 to 6. Pat falls ill, and Ash's coach
   sends Sam. The reply is 200, with rounds 1 to 3, though the ticket says "every assignment". The
   shortage report still counts on Pat for Birch, whose coach gets 404 if they try to substitute. Once
   Pat misses those rounds, Birch's `charged` goes from 240 to 390. Should they pass, or staff be warned?
2. **One person can earn credit for two schools in one round.** Ash pledges pat@x.org for round 1, and
   Birch registers pat+1@x.org and pledges them for round 1 too. Both get 201. So does pledging one judge
   for two rounds that start at the same moment. Only staff's care prevents either.
3. **A school can be refunded, and then owe again.** Ash pays 360, pledges six rounds and is refunded 240.
   Its coach withdraws the pledges, and it owes 240. If the payment is then reversed, `paid` is -240.
   Should a refund wait for the final bill?
4. **Money can be recorded twice.** Payments of 100 with the references "CHK 7" and "chk 7" both count.
   So do two refunds of 50 with the same reference, if there's credit for both and no `idempotency-key`.
5. **Putting off a round that has started makes drops free again.** Round 1 starts, with the deadline still
   ahead, and the director moves it to later. Ash's coach drops a team, which is `dropped` and not
   `dropped_late`, so `charged` is 180 and not 375.
6. **A missed hire and their replacement settle two rounds.** Ash's hire misses round 1, and staff hire
   another for round 1 without removing the first. `charged` falls from 345 to 330, for one round judged.
7. **A hire can raise the bill of a school that has a waiver.** With six uncovered rounds waived, Ash is
   charged 120. Staff hire a judge for it, and it's charged 145.
8. **A team entered by mistake after the cutoff can't be taken back.** Even the director can't move it, and
   dropping it at once costs 195. It takes three waivers to undo, and they leave the judging owed.
9. **A coach can take another school's judge's address.** Birch registers lee@x.org first, so Ash gets 409
   `email_taken` until staff step in.
10. **A voided bill's lines can't be read again** through the API, even by the director in a dispute.
