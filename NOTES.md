# Notes

## Open questions
- Should every older build be kept from starting? Only those from before waivers and payments are, as
  asked, so that it's still possible to go back one release. That release reads today's data rightly,
  but doesn't keep rules 17 to 19 while it runs.

## Rules that must always hold
1. A judge's round counts for one school, and only in a division that they may judge.
2. A judge who was present but unused gets the same credit as one who judged.
3. Dropping a team after the deadline never reduces the judging that its school owes. Nor does any drop
   or move, by anyone, once its division has started debating.
4. Each round that a school owes is settled once: served, hired or uncovered. It never pays for a
   round that it covered, or didn't owe.
5. A bill's total is the sum of its lines, and a final bill never changes once it's sent.
6. A coach sees and changes only their own school, apart from the list in rule 18, and can't give it
   credit for a round. Their replies tell them just these things about other schools and the pool:
   - That an email address is registered, when they try to register it. Not who has it.
   - That one of their own judges is taken for a round, when they try to pledge them, directly or as a
     substitute. Not by whom.
   - The name and id of a judge whom staff have pledged or hired for their school.
   - How many schools, teams, judges, assignments, bills, waivers, payments and refunds others have
     added, and roughly when, from the gaps in their own ids.
7. Once a token is revoked or replaced, it gets nothing more, even by a request that's half sent. Only a
   request that the database is already working on may finish.
8. Where staff seat a judge never changes what any school owes or pays, and the judge may judge both
   the division that the round counts toward and the one where they sit.
9. A school pays the same whether or not its hired judge came.
10. A waiver never forgives more than is charged, so no subtotal is negative. It forgives only money,
    and changes no judging owed, obligation or shortage.
11. A balance is exactly the charges, less payments, plus refunds, leaving out those reversed. No refund
    exceeds the school's credit when it's made, even if requests race.
12. If every judge who is still pledged comes and nothing else changes, the final bill's total is the
    `charged` shown beforehand.
13. A payment or a refund is never edited or deleted. It can only be reversed, and that's for good.
14. A substitution happens whole or not at all, even if requests race.
15. A substitution never changes what a school owes, its shortages or its balance.
16. A build from before waivers can't start on a database where this one has started.
17. Whenever a drop would be free, a coach can't undo a late one, however the deadline or schedule changed.
18. If a coach's substitution leaves a judge's rounds behind, staff see each until it's dealt with. No
    coach's reply shows that it's listed.
19. No payment or refund is accepted under a reference that the school already has for an unreversed one
    of that kind, even if requests race.

## Other rules
- One database holds one tournament, in one currency. A fee is 0 to 1,000,000, with two places.
- A round is a time slot that all divisions share, so a judge has one division at most in each.
  Rounds are told apart by number, so two that start together count as two.
- Each division has its own drop deadline, and a drop at that very moment is on time.
- A division starts debating at the moment that any of its rounds starts. From then on, every drop
  there is late, whatever the deadline says.
- Whether a division has started goes by the schedule as it stands, so that a delay or a mistyped time
  can be corrected. If every round that had started is put off or taken from the division, the deadline
  decides again until the next one starts.
- A drop is judged once, by the deadline and the schedule then in force. To forgive one school's late
  drop, waive what it costs. Don't extend the deadline for that, since any entered team can then drop free.
- A team that's dropped in time costs nothing. Once a drop would be late, a team may still be entered
  or renamed, but can't leave its division. A dropped team can't change its division at all.
- A late drop keeps its entry fee, and adds the division's `late_drop_fee`, even if the team was entered
  after the deadline. Staff drop a team that doesn't come, and it pays that fee only if they do.
- A team's name is unique within its school and division, counting dropped teams. Names are compared
  exactly, so "AB" and "ab" are two teams, and the same goes for schools and divisions.
- Once a division's first round starts, only staff reinstate its teams (`round_started`). While a drop
  there would be free, only staff reinstate one that's `dropped_late` (`late_drop_stands`). Once
  reinstated, a team is like any other, so it drops free if the deadline is extended afterward.
- Once a round starts, only staff pledge or withdraw judges for it. Only staff ever remove a hire or a
  recorded round. For a judge who wasn't pledged, staff make the pledge and then record it.
- Staff may record a round before it starts, even as `judged`, and it earns credit at once.
- A round that a school's own judge missed is fined, even if the school covers what it owes anyway. A
  division that doesn't want this sets `missed_round_fee` to 0.
- The coach who registers a judge says which divisions they may judge. After that, only staff do.
- Staff check who a judge is, and the program doesn't. One person with two addresses is two judges, and
  a coach can take the address of another school's judge, until staff change it.
- A judge is known by their email address, whatever its case and however its accents were typed, and is
  registered once. Staff may pledge one school's judge for another, or hire them out. A judge from the
  pool can only be hired.
- A school pays only for hires that settled a round it owed. Spare service earns no refund.
- A hire settles a round once it's recorded, even as `missed`, at the hire fee and with no fine. A
  replacement is another hire, so staff remove the missed one first, or both count for the school.
- A round counts toward the division for which it was pledged or hired, fees and fines included, so
  spare judging in one division doesn't pay for another. To move the credit, staff remove the
  assignment and make another.
- A judge is seated in their assignment's division until staff record another. Only the shortage
  report's rounds and the `division_id` filter on the staff's list go by the seat.
- A substitute takes each of a judge's assignments that's still pledged, in a round that hasn't started.
  Only its judge changes. Rounds that have started or been recorded stay, whoever asks.
- A coach's substitution covers only their own school's assignments (rule 6). One by staff also covers
  those that the judge has for other schools, hires included.
- When a coach's substitution gets 200, even with no items, each assignment that would also have passed
  for staff joins `to_confirm`, once, whether or not the substitute could take it. It counts as before.
- An assignment stays in `to_confirm`, even after its round starts, until it passes to a substitute, is
  removed, or has any attendance recorded. A later substitution by the coach lists a confirmed one again.
  Substitutions that were made by a build without the list left no record, so they list nothing.
- Both judges in a substitution have to be the school's own, even for staff. Any other gets 404, even
  if they're named twice. One of the school's own who is named twice gets 400.
- A substitute who may not judge an assignment's division, or the one where it's seated (rule 8), is
  `not_eligible`. One who has its round, for any school and even as `missed`, is `judge_booked`. The
  lowest-numbered round that fails decides, `not_eligible` first, and the `error` names it.
- A judge can't lose a division, nor a division a round, while an assignment counts or is seated there.
- A school's obligations and shortages count all of its hires, and each pledge that isn't missed.
- A round's shortage counts each judge seated there who isn't missed. It needs one for every two teams
  still entered, so the figure is too high for an elimination round, and too low for a panel.
- A bill can be sent once the last round in which any division debates has started, and all of that
  school's rounds are recorded.
- Sending a bill stores it, and the school's coaches read it from the API. No mail goes out. Once it's
  voided, only the director can read it.
- The director may change a division's terms, including its rounds, only while no school's bill stands.
  A new division may still be added then, and a round's starting time may still change.
- Waivers of one charge in one division add up. They forgive that many units, or as many as are charged
  if that's fewer, so one may be granted ahead. Spare units don't pass to another charge or division: a
  school pays for a hire who takes a waived uncovered round.
- Each charge that has units forgiven gets one `waived_` line, after the section's usual lines and in
  their order, at minus the fee, even if that's 0. A waiver alone makes no section.
- While a school's bill stands, its waivers can't be added or removed. A coach reads their reasons.
- Payments and refunds are on no bill or statement. They can be recorded and reversed while a bill
  stands, and outlast voiding it.
- Two references are the same if they differ only in case, in white space of any kind, or in how an
  accent was typed. Case goes by Unicode's default rules, so Turkish ı and İ don't match I and i. Each is
  shown as typed. Records with none are never compared, and a refund may share a payment's.
- A repeat is `duplicate_payment` or `duplicate_refund`, which comes after `over_quota` and ahead of
  `over_credit`. Repeats that are already stored still count, and each blocks a new one until it's reversed.
- A payment may be more than the school owes.
- Either kind may be reversed, even if refunds then exceed payments.
- `charged` is the standing bill's total. Without one, it's what the statement would total if every
  assignment that's still pledged, hires included, were judged. A refund goes by that figure too, so a
  school that has been refunded can come to owe again.
- The size of the field is no secret from coaches, since ids are counted across all schools (rule 6).
- There's no rate limit. Each write with a new `idempotency-key` keeps about 1 KB for a day, so a script
  could fill the disk before its token is revoked.
- Quotas: 50 rounds, 50 divisions and 1,000 schools. Each school may have 1,000 teams, 1,000 judges,
  10,000 assignments, 1,000 waivers, and 1,000 payments and refunds together, counting those reversed.
  The pool may have 1,000 judges. A name, a reason or a reference has up to 100 characters.
