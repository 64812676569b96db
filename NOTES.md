# Notes

## Rules that must always hold
1. A judge's round counts for one school, and only in a division that they may judge.
2. A judge who was present but unused gets the same credit as one who judged.
3. Dropping a team after the deadline never reduces the judging that its school owes. Nor does any drop
   or move, by anyone, once its division has started debating. Whenever a drop would be free, a coach
   can't undo a late one, however the deadline or schedule changed.
4. Each round that a school owes is settled once: served, hired or uncovered. It never pays for a
   round that it covered, or didn't owe.
5. A bill's total is the sum of its lines, and a final bill never changes once it's sent.
6. A coach sees and changes only their own school, apart from the list in rule 14, and can't give it
   credit for a round. Their replies tell them just these things about other schools and the pool:
   - That an email address is registered, when they try to register it. Not who has it.
   - That one of their own judges is taken for a round, when they try to pledge them, directly or as a
     substitute. Not by whom.
   - The name and id of a judge whom staff have pledged or hired for their school.
   - How many schools, teams, judges, assignments, bills, waivers, payments and refunds others have
     added, and roughly when, from the gaps in their own ids.
7. Once a token is revoked or replaced, it gets nothing more, even by a request that's half sent. Only a
   request that the database is already working on may finish.
8. Where staff seat a judge never changes what any school owes or pays, and the judge may judge both
   the division that the round counts toward and the one where they sit.
9. A school pays the same whether or not its hired judge came.
10. A waiver never forgives more than is charged, so no subtotal is negative. It forgives only money,
    and changes no judging owed, obligation or shortage.
11. A balance is exactly the charges, less payments, plus refunds, leaving out those reversed. No refund
    exceeds the school's credit when it's made, even if requests race.
12. If every judge who is still pledged comes and nothing else changes, the final bill's total is the
    `charged` shown beforehand.
13. A payment or a refund is never edited or deleted. It can only be reversed, and that's for good. Until
    it is, its school can't record another of that kind under its reference, even if requests race.
14. A substitution happens whole or not at all, even if requests race, and never changes what a school
    owes, its shortages or its balance. If a coach's leaves a judge's rounds behind, staff see each in
    `to_confirm` until it's dealt with, and no coach's reply shows that it's listed.
15. A build from before waivers and payments can't start on a database where this one has started. Only
    those builds are barred, so that a director can go back one release.

## Other rules

### Rounds and terms
- Every amount is in one currency. A fee is 0 to 1,000,000, with two places.
- A round is a time slot that all divisions share, so a judge has one division at most in each.
  Rounds are told apart by number, so two that start together count as two.
- A division starts debating at the moment that any of its rounds starts, by the schedule as it stands.
  If each that had started is put off or taken from it, the deadline decides drops again until one starts.
- While a bill stands, the director may still add a division, or change a round's starting time.
- A judge can't lose a division, nor a division a round, while an assignment counts or is seated there.

### Teams
- A team's name is unique within its school and division, counting dropped teams. Names are compared
  exactly, so "AB" and "ab" are two teams, and the same goes for schools and divisions.
- A team may be entered or renamed even once a drop would be late.
- A drop is judged once, by the deadline and the schedule then in force. One that's on time, as it is at
  the deadline itself, costs nothing. A late one keeps its entry fee and adds the `late_drop_fee`, even if
  the team was entered after the deadline. A team that doesn't come pays that fee only if staff drop it.
- Only staff reinstate a team once its division has started (`round_started`), or as rule 3 says
  (`late_drop_stands`). Extending a deadline lets any entered team drop free, even a reinstated one, so
  to forgive one school's late drop, waive what it costs.

### Judges
- A judge is registered once, and is known by their email address, whatever its case and however its
  accents were typed. Staff check who they are: one person with two addresses is two judges, and a coach
  can take the address of another school's judge, until staff change it.
- A judge from before the migration `add_judge_email_key` can be registered twice, by a rare spelling:
  `ﬁn@x.org`, with a ligature, doesn't block `FIN@X.ORG`. Accents, ß and Greek's final sigma do match.
- The coach who registers a judge says which divisions they may judge. After that, only staff do.
- Staff may pledge one school's judge for another, or hire them out. A judge from the pool can only be hired.

### Pledges, hires and records
- Once a round starts, only staff pledge or withdraw judges for it. Only staff ever remove a hire or a
  recorded round. For a judge who wasn't pledged, staff make the pledge and then record it.
- Staff may record a round before it starts, even as `judged`, and it earns credit at once.
- A round that a school's own judge missed is fined, even if the school covers what it owes anyway.
- A school pays only for hires that settled a round it owed, and spare service earns no refund. A hire
  settles one once it's recorded. A replacement is another hire, so staff remove the missed one first,
  or both count for the school.
- A round counts toward the division for which it was pledged or hired, fees and fines included, so
  spare judging in one division doesn't pay for another. To move the credit, staff remove the
  assignment and make another.
- A judge is seated in their assignment's division until staff record another. A round's shortage counts
  each judge seated there who isn't missed, and allows for neither an elimination round nor a panel.
- A school's obligations and shortages count all of its hires, and each pledge that isn't missed.

### Substitutes
- Both judges have to be the school's own, even for staff. Any other gets 404, even if they're named
  twice. One of the school's own who is named twice gets 400.
- A substitute who may not judge an assignment's division or its seat (rule 8) is `not_eligible`. One who
  has its round, for any school and even as `missed`, is `judge_booked`. Within a round, `not_eligible`
  comes first.
- Whenever a coach's substitution gets 200, even with no items, each assignment that would also have
  passed for staff is in `to_confirm`, once, even if it was confirmed before or the substitute couldn't
  take it. It stays there, even after its round starts, until it passes to a substitute, is removed, or
  has any attendance recorded.

### Bills and waivers
- A bill can be sent once the last round in which any division debates has started, and all of that
  school's rounds are recorded. No mail goes out. Once it's voided, only the director can read it.
- Waivers of one charge in one division add up, and may be granted before it's incurred. Spare units
  don't pass to another charge or division: a school pays for a hire who takes a waived uncovered round.
- A section's `waived_` lines come after its usual lines and in their order, even where the fee is 0.
- A school's coach reads the reasons for its waivers.

### Payments and refunds
- Payments and refunds are on no bill or statement. They can be recorded and reversed while a bill
  stands, and outlast voiding it.
- A payment may be more than the school owes, and may be reversed even if refunds then exceed payments.
  A refund goes by `charged` even before there's a bill, so a refunded school can come to owe again.
- For rule 13, references are the same if they differ only in case, in white space of any kind, or in how
  an accent was typed. Case goes by Unicode's default rules, so Turkish ı and İ don't match I and i. Each
  is shown as typed, and records with none are never compared. A repeat is `duplicate_payment` or
  `duplicate_refund`, which comes after `over_quota` and ahead of `over_credit`. Repeats that an older
  build stored all count, and each blocks a new one.

### Retries
- There's no rate limit. Each write with a new `idempotency-key` keeps its reply for a day, which is about
  30 KB for the longest substitution, so a script could fill the disk before its token is revoked.
