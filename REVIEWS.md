# Reviews

## 2027-01-09, at 1b2f4c1
**No bug found.** The gaps below were each seen on the built server. They keep the written rules, but
could hurt a user.

### What was tried
- 203 drawn festivals of 12 rounds, against a model written for this review: counted points, credits,
  2,058 closings, 4,066 sign-offs, 2,699 of them taken back, and 1,038 carries. All agreed. Eight
  were also read back after a kill and a restart, and were the same.
- Strangers, leaders, a deleted account's name used again, repeated and reused keys, 16 callers taking
  back one sign-off at once, and a deadline that passed while the server was down.
- Odd numbers, dates, names and JSON, such as repeated fields, null, NUL and no-break spaces.
- The largest festival: 40 voting crews and 60 rounds of 200 jobs, with the longest names, each signed
  off, taken back and carried. No request took over 0.11 s. A search of 12,000 rounds for a slow
  closing found none slower.
- A second server on one data folder, a linked folder, and a damaged file. The second server and the
  damaged file are refused. The exception is a file cut short after a kill: the server starts with
  what's left, and its log says that it dropped the end.

### For the owner to decide, worst first
1. **A job can be `no_time` while two crews are nearly idle.** The Otters (drains, hazmat), Stoats
   (heights, hazmat) and Weasels (power, hazmat) each have 1 person and 120 minutes. The Moles
   (drains, litter) and Voles (litter) each have 10 people and 480 minutes. The jobs, in order, are
   gutters (120, heights), cables (120, power), 16 fields (50 each, litter), two drains (60 each,
   drains) and asbestos (90, hazmat). Nobody votes. The Otters get both drains, and the asbestos is
   uncovered. The Moles have 440 minutes to spare, and need 12 for the drains, which would cover
   everything. With 10 fields, that's what happens. README.md allows this, as a search that's cut
   short. It's rare: handing one crew's jobs to others would have made room in 9 of 1,500 drawn
   rounds with 10% too much work (by a single move in 6), and in none of 4,500 with time to spare.
2. **Carrying makes a sign-off final, even if nothing was carried.** Sign off round 1 with no
   leftovers, open round 2 with `carry_from` 1, and close it. Taking back round 1's sign-off gets 409
   `already_carried` for good. The ticket allows it "after later rounds have opened or closed", and
   an organizer who carries each day can't mend a late report once the next round closes. This is
   the open question in NOTES.md.
3. **Absorbing can stop a daily job from being done at all.** Two crews have 1 person and 480 minutes
   each. Bins (400) is assigned, and 100 is reported left. The next day's bins (400) absorbs that,
   and at 500 it fits nobody, so it's `no_time` and both crews get empty lists. The day after, it's
   900. Opening the round gives no warning. Under another name, the new job would fit.
4. **Skipping a short, dreaded job costs almost nothing.** One of two crews has drains (10
   person-minutes, 490 points) and a field (470, 10 points), and leaves all of the drains. It
   forfeits 10 of its 500 points, and its correction is -5. README.md names this.
5. **Dreading a job that's left out puts a crew in debt.** Two crews of 1 person and 480 minutes have
   jobs of 240, 240, 240 and 480, so the last is uncovered. With no votes, the first crew does two
   jobs and gains 100. If it puts its 1,000 on the last job, it still does two, and loses 100.
   README.md names this.
6. **One organizer can take more than the 300 MB in NOTES.md.** Signing off the largest round and
   taking it back, 1,500 times with new `Idempotency-Key`s, took the server from 75 MB to 800 MB.
   With a limit of 1 GB, it stopped keeping those replies at about half. That caller's later repeats
   got 409 `already_done` in place of the first reply, and others could still vote and close.

The owner has already accepted that totals give ballots away. That's still so: with two crews and two
jobs, each crew's `dread` told its whole ballot.
