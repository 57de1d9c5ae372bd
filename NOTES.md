# Notes

## Rules that must always hold
1. Every job is on the list of exactly one crew that's qualified for it, or is reported as
   uncovered. No crew is given more work than fits in its hours.
2. No job is left uncovered while a qualified crew has time to spare for it, or could fit it by
   giving up only less urgent jobs, or by a hand-over: passing one job, two jobs or its whole list
   to one other crew that's qualified and has the time. A hand-over uncovers nothing, and a covered
   job is only given up for a more urgent one.
3. After the first assignment, a trade is made only if it lightens the heavier of the two loads, and
   it uncovers nothing. It's a move, a swap, two jobs for one, or whole lists, and none is left in
   the final lists, unless the search was stopped under rule 4. Making room under rule 2, and
   placing the jobs that are given up, isn't a trade.
4. Every valid round closes within 1 s, and the same round always gets the same lists. Only the
   search for trades may be stopped for that, and ordinary rounds never get that far. Making room
   always runs to its end, so rule 2 outranks the 1 s.
5. Every crew has 1,000 dread points, and its counted points add up to that whenever some job could
   be done. A job that a crew couldn't do counts the same whatever its leader gave it.
6. Nobody else sees how a leader spread their points, or how those were counted, beyond what the
   lists and each crew's total tell.
7. A festival has one open round at a time, and a round closes once. After that, no ballot gets in
   and its job lists never change.
8. A festival's credits always sum to zero. They move only when a round closes or is signed off, as
   that round shows, or when the organizer takes back a sign-off. Nobody else may do that, and it
   moves each credit by exactly the opposite of its correction, once.
9. Only a crew's present leader or the organizer reports on its list, and only while the round is
   closed and not signed off. Once the organizer has, only the organizer may.
10. Carried work is never lost or doubled: a round's leftovers go to at most one uncanceled round,
    which inherits exactly their person-minutes, except those dropped by name. A job that absorbs a
    leftover needs at least the people and the training that the leftover did. No round opens with a
    job that no crew could do, where some crew could but for the person-minutes that it absorbs. For
    that, the crews count as they are at opening.

## Other rules

### Accounts and festivals
- Anyone may sign up, and nothing limits sign-ups or closings. One organizer's festivals can take
  about 300 MB of memory, and once that's short, everyone's new data is refused. The longest lists
  of dropped names would add about 40 MB. One who keeps closing hard rounds delays everyone's writes
  by up to about 0.5 s.
- For a day, a repeated `Idempotency-Key` gets its first reply, even once the festival is deleted.
  Those replies come on top of the 300 MB: 500 keyed writes on one large round took about 180 MB.
- Deleting an account deletes its ballots and the festivals that it organizes. A crew that it led
  stays, with no leader, and closed rounds keep their lists. This happens just after the reply, one
  festival at a time.
- Names have up to 80 characters. A festival's crews, and a round's jobs, need names that differ by
  more than case. Any character is allowed, even an invisible one.

### Crews
- An organizer may name any member as a leader, even themselves, and the member doesn't have to
  agree. The festival then shows in that member's list. Nobody leads two crews at one festival.
- Crews may be added and edited while a round is open, and count as they are at closing. A PUT
  replaces the whole crew, so one without `leader` leaves it with none.
- A crew can't be deleted. With `minutes` of 0 it has the day off: it gets no jobs, doesn't count in
  the average, and keeps its credit. A new crew starts with no credit.
- A crew has up to 1,000 people and 1,440 minutes, and a job up to 1,000,000 person-minutes.
- A training is up to 40 lower-case letters, digits and hyphens, and a crew or a job lists up to 20.

### Rounds and ballots
- A round's jobs and deadline are fixed, so to correct them, cancel it and open another. A canceled
  round keeps its number and counts toward the 60.
- The organizer may close a round before its deadline, whoever has voted.
- A ballot has to spell a job's name exactly, and gives no points to a job that it leaves out. A
  leader may vote again until closing, and the last ballot counts.
- A ballot counts, and can be read back, only while the member who cast it leads that crew. It's
  gone for good once another leader of that crew votes in the same round. So an organizer can
  overrule a ballot by naming another leader. The outcome says that a crew voted, but not who led
  it.
- A ballot reads back as it was cast, and not as it's counted. It stays sealed after closing, but
  the `dread` of a crew with one job is its counted points for that job. An organizer can arrange
  that by editing the crews just before closing.
- When a crew's points are capped, the jobs that it alone could do share exactly twice their plain
  points, and its other jobs share what's left, each in proportion to the ballot.
- Where a ballot gives nothing to the jobs that are sharing some points, they share by
  person-minutes. Each spread goes through its jobs in order and rounds its running total down, so
  it adds up exactly.

### Dividing a round
- A job's time is its person-minutes divided by the crew's people, rounded up to a whole minute. A
  job is never split between crews. Size doesn't change a crew's fair share of dread.
- A crew that's in debt may be given the most dread of the day.
- A list is in the organizer's order, since ordering by dread would show everyone a sealed opinion.
- An uncovered job goes to a crew that has room, or else to the one that would give up the least
  urgent work for it. That crew keeps each job that still fits, most urgent first. A job that's
  given up is placed in the same way, so it may push out others that are less urgent still.
- A hand-over is only sought for jobs that are still uncovered after that, most urgent first. It's
  made by the lowest-numbered crew that can, and pays no heed to dread, which the trades then even
  out. The crew hands over one job if that's enough, or else two, or else its whole list.
- Two jobs for one, or whole lists, are only traded once no move or swap is left. Either way, the
  heaviest crew that has a trade goes first. One of two whole lists may be empty.
- Of trades that lighten the heavier load equally, the one that leaves the other crew lightest wins.
- An uncovered job's reason is `no_qualified_crew` if no working crew has the people and training
  for it, and otherwise `no_time`. It's only carried into a round that asks for its leftovers.
- Points that don't divide evenly are added to the shares of the crews with the heaviest loads.
- Credit has no cap. A crew that works short days, or can do few of the jobs, may build up a debt
  that it has no way to work off.

### Reports and sign-offs
- A job that a report leaves out is done, and a report leaves at most the whole of each job. A later
  report replaces it.
- A report stands when its crew's leader is replaced or deletes their account. An organizer who also
  leads the crew reports as the organizer, which overrules any later leader for that round.
- A crew with an empty list or the day off may report too, with nothing left.
- A report is refused for the first of these: `not_leader`, an unknown round, `not_closed`,
  `signed_off`, a crew that wasn't in the round, `overruled`, `unknown_job` and `too_much_left`.
- A sign-off may come after later rounds. It corrects the present credits, and the round's lists,
  `dread` and `credit_after` stay as they were. A crew that joined after the round closed has no
  part in it, or in taking it back.
- A forfeit is rounded down. The odd points of the forfeits go to the crews with the highest
  `credit_before` plus `dread`, and in a tie to the lowest number.
- Taking back a sign-off changes no later round, and leaves no record. The round then reads as it
  did just before, so its reports may be replaced and it may be signed off again.
- Taking back a sign-off is refused for the first of these: `not_organizer`, an unknown round,
  `not_closed`, `not_signed_off` and `already_carried`. That last comes even if the round that holds
  the leftovers inherited nothing.

### Carrying
- Any earlier round that's signed off may be carried, even one with no leftovers. It then shows
  `carried_to`, until the round that took them is canceled. Leftovers keep their old order.
- `round_open` and `too_many_rounds` come before the refusals about carrying, and `too_long` comes
  after every other.
- Without `carry_from` there are no leftovers, so any name in `drop` is `unknown_job`. A name that's
  dropped twice is shown once. A new job with a dropped leftover's name inherits nothing.
- A new job absorbs a leftover whenever the two names couldn't be in one round, so case and spaces
  at either end are ignored. It keeps its own place and spelling, and needs the larger `min_people`.
- Its `training` is its own, followed by each of the leftover's that it doesn't have yet. One that
  the new job lists twice stays so, and counts twice toward the 20.
- For `too_long`, a crew has to meet the needs of both the new job and its leftover. So a job that
  no crew is qualified for after absorbing isn't refused, and nor is a leftover that stands alone.
  The reply's `field` is the first such job's name, which also starts the `message`.
