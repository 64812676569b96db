# Reviews

## 2027-01-09, at 1508e76
**No bug was found.**

### What was tried
All of it ran against the built server, on Postgres.
- 50 random tournaments of 260 steps, compared with a separate model of SPEC.md and NOTES.md: drops,
  moves, pledges, hires, seats, substitutes, waivers, payments, refunds, shortages and bills.
- Odd names, addresses, amounts, dates, ids, cursors and patches, and changes while a bill stands.
- Substitutions by a stranger, repeated with a key after a refusal and after a restart, half sent as a
  round starts, and cut off by killing the server. They were also raced with each other on two servers,
  and with a withdrawal, a pledge, a record and the loss of a division. Each was whole or not at all.
- 40 schools writing at once, and slow/largest.py, where the slowest timed reply took 0.4 s.
- Requests that were half sent when their token was revoked. They get 401, or 409 `already_done` if they
  repeat an earlier write. Neither gives data or changes anything.

### For the owner to decide
README.md or NOTES.md names each of these, and each was seen. The ones that could hurt most come first.
The terms are those of the substitutes ticket: two teams owe 6 rounds, and the fees are 60 for an entry, 15
for a late drop, 10 for a missed round, 25 for a hire and 40 for an uncovered round.

1. **A coach's substitution leaves a shared judge's other rounds behind, and nobody is told.** Ash's Pat
   has rounds 1 to 3 for Ash, and staff pledge Pat for Birch in 4 to 6. Pat falls ill, and Ash's coach
   sends Sam. The reply is 200, with rounds 1 to 3, though the ticket says "every assignment". The
   shortage report still counts on Pat for Birch, whose coach gets 404 if they try to substitute. Once
   Pat misses those rounds, Birch's `charged` goes from 240 to 390. Should they pass, or staff be warned?
2. **One person can earn credit for two schools in one round.** Ash pledges pat@x.org for round 1, and
   Birch registers pat+1@x.org and pledges them for round 1 too. Both get 201. So does pledging one judge
   for two rounds that start at the same moment. Only staff's care prevents either.
3. **A school can be refunded, and then owe again.** Ash pays 360, pledges six rounds and is refunded 240.
   Its coach withdraws the pledges, and it owes 240. If the payment is then reversed, `paid` is -240.
   Should a refund wait for the final bill?
4. **Money can be recorded twice.** Payments of 100 with the references "CHK 7" and "chk 7" both count.
   So do two refunds of 50 with the same reference, if there's credit for both and no `idempotency-key`.
5. **Putting off a round that has started makes drops free again.** Round 1 starts, with the deadline still
   ahead, and the director moves it to later. Ash's coach drops a team, which is `dropped` and not
   `dropped_late`, so `charged` is 180 and not 375.
6. **A missed hire and their replacement settle two rounds.** Ash's hire misses round 1, and staff hire
   another for round 1 without removing the first. `charged` falls from 345 to 330, for one round judged.
7. **A hire can raise the bill of a school that has a waiver.** With six uncovered rounds waived, Ash is
   charged 120. Staff hire a judge for it, and it's charged 145.
8. **A team entered by mistake after the cutoff can't be taken back.** Even the director can't move it, and
   dropping it at once costs 195. It takes three waivers to undo, and they leave the judging owed.
9. **A coach can take another school's judge's address.** Birch registers lee@x.org first, so Ash gets 409
   `email_taken` until staff step in.
10. **A voided bill's lines can't be read again** through the API, even by the director in a dispute.

## 2027-01-09, at f22d046
**No bug was found.** This review looked where the one above didn't.

### What was tried
All of it ran against the built server, on Postgres.
- 720 payments while the database's connections were cut at random, before and after commits. None that
  got 201 was lost, none was saved twice, and each that was retried under its key was saved once.
- Every write that takes a key, sent six times at once and again later. Also one key used for other
  bodies, schools and accounts.
- 300 bills, each raced on two servers with changes to teams, records, hires, waivers or terms. Each that
  was sent matched its statement. Also pledges raced with the loss of a round, two spellings of an
  address registered at once, and two patches to one division.
- 200 coaches at once, including drops around a real deadline. Drops, moves and withdrawals that were half
  sent as the cutoff passed all counted as late.
- Upgrades from four earlier builds with a tournament under way, and a dump and restore. Standing bills
  read the same afterward.
- All 1,000 schools at their quotas of teams, assignments, waivers and payments. `GET /shortages` took 5 s,
  `GET /balances` 2 s, and the other lists and writes that were timed 0.3 s at most.
- Paging while staff record, paths and bodies that name another school, years 0 and 10000, repeated JSON
  names, amounts with exponents, and README.md's example.

### For the owner to decide
These add to the ten above, on the same terms, and each was seen. README.md or NOTES.md names each,
apart from 11 and 19. The ones that could hurt most come first.

11. **An older build still starts on today's database, and bills for what was waived.** Ash's two entries
    are waived, so it's charged 240. The build at b211a7d, from before waivers, is started and sends a bill
    for 360. Back on today's build, that's Ash's final balance. Should such a build refuse to start?
12. **Extending the deadline for one school lets any other off.** Birch drops a team late and is charged
    375. The director extends the deadline to forgive Ash. Birch's coach reinstates the team and drops it
    again, and is charged 180. Now that there are waivers, should NOTES.md still advise this?
13. **A change of terms reaches back over rounds already debated.** Ash has served its six rounds and is
    charged 120. The director changes the ratio to 8 rounds for 2 teams, and it's charged 200.
14. **A round recorded ahead needs no second look.** Staff record Pat's six rounds as `judged` before any
    starts. If Pat falls ill, a substitution gives 200 and passes nothing, and the bill can still be sent
    with all six served.
15. **A coach decides who is fit to judge.** Ash's coach registers a beginner for Varsity and pledges six
    rounds, which cuts `charged` to 120. Staff get 409 `in_use` until they remove each pledge.
16. **Honesty and generosity cost more.** A reported late drop is charged 375, and the same team reinstated
    and left entered 360, unless staff drop it. A school that serves all six rounds, and whose spare judge
    misses six more, pays 180 and not 120.
17. **The shortage report can miss a shortage, or invent one.** With 16 teams, a round with 8 judges isn't
    listed, even if it's meant to have panels. A final with a panel of 3 is short by 5.
18. **A coach can fill the disk faster than NOTES.md says.** It gives about 1 KB for each key. Passing 50
    rounds back and forth between two judges with the longest names kept 30 KB for each, or 2 MB a second
    from one client.
19. **A judge from before a315358 can be registered twice, by a rare spelling.** After the upgrade,
    `ﬁn@x.org`, with a ligature, doesn't block `FIN@X.ORG`. Accents, ß and Greek's final sigma do match.
20. **`GET /healthz` says `ok` while the database is down,** and `GET /balances` gets 503.
