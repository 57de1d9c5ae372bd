# Reviews

## 2027-01-09, second review, at 0d45a0a
**One bug found,** and it takes a round that's built to cause it.

### Bug: a valid round can't be closed, and trying holds up everyone's writes
**Input.** The script below, on a new server. It keeps every limit: 39 crews with credits from -1,475
to 1,534, and 200 jobs. A search chose the crews' trainings and ballots to make the closing slow.

**Right answer.** 200, and the lists. README.md says that the largest round closes within 1 s "even
when credits are far apart", and the owner's ticket at 7def37b says that it "must still close within
the server's limit". NOTES.md says that one who keeps closing hard rounds delays others by about
0.3 s. The same harm was treated as a bug at 6e5aa41.

**What it did.**
- Closing got 422 `over_cpu` on every try, and the round stayed open.
- The organizer can repeat that at will. Meanwhile each write to another member's festival took 1.0 s.
- With `closes_at`, the round closed, and held up writes for 1.5 s. With other ballots and credits
  from the same search, ten such rounds with one deadline held them up for 2 to 4 s each, one after
  another. The search ran for minutes, so there may be far slower rounds.

A real festival is unlikely to meet this, but anyone may sign up and do it. The times are from a
machine with 4 cores, and a much faster one may close this round in time.

```python
import json, string, urllib.request as u
from itertools import accumulate
ranks = """
ipdmFMawoceAhnLKqfCI KyMszabxHlwcgIBrih BcFphxMlfidGIAsjDr busDEtwxcdJBpLAFmfoe
sGgqCbKFHEkcxJevLfD MDagubifCvkjx wzLJvodeIDaGgfpHhyB lsBHEAjztMdrgkxhwcG HymweoxCIvBnaiFAjEr
CiGxAMkKvemrjpBaq CrslKkpuvFwxgeMjmzf mqDyABxnvLHijlfdkJz wDbuBCmxGlsAjhtnf MIELkbnBydcxtojlf
EtFIkBLoMnyvaKjbpxJD tpoyqmeibcGFxdjDh ruLkEyGbBKHcsmJqiaIe DzxtorbadGvBphmcuEwM
suvtHDacojhgCqLFGKn vwqzupaktMhryosCJcFf sqhKyBwuDEoGAnHilF pvBisyugxeMwnrJEFDIb
vKkJyjbCGrcHdfieqwm HxBdvwrJhALaCKDoMt ELpnbBHGqAFjlytMfuKa AFEqJIzhxtdjclkoKB
MAipBrtlGCLDxfsIKz KxLJvAmrczBIqDf HDyJzseojgtEqwKkxdIC DdGyLaEpiHgebosBIctv HaJokMczjAinuEGCrhd
GswhJxHtiaMCFAlyqf yFKgEruclzGHmsAvIwBC BvrdkuALxcqbHGeiln IMCDlifoGharFcxJAEw
yrJzusipvwheHKFBAno CzBqtkFnuwHKiAoDp LowvjxbqnBKIHyulpEdG wIlsAJzvCMngocfkGKa
""".split()  # for each crew, its trainings, from the least dreaded
ranks = [[string.ascii_letters.index(x) for x in word] for word in ranks]
def call(token, method, path, body={}):
    head = {"Content-Type": "application/json"} | ({"Authorization": "Bearer " + token} if token else {})
    r = u.Request("http://127.0.0.1:8080" + path, json.dumps(body).encode(), head, method=method)
    return json.loads(u.urlopen(r).read() or "0")
def job(name, size, t): return dict(name=name, person_minutes=size, training=[f"t{t}"] * (t >= 0))
who = [call("", "POST", "/join", dict(name=f"m{c}", password="a long password"))["token"] for c in range(40)]
olga = who[39]; at = "/festivals/" + call(olga, "POST", "/festivals", dict(name="f"))["id"]
for c in range(39):
    call(olga, "POST", at + "/crews", dict(name=f"c{c}", people=1, minutes=480, training=[f"t{c}"]))
for n in range(1, 60):  # These set the credits apart.
    call(olga, "POST", at + "/rounds", dict(jobs=[job(f"j{c}", c, c) for c in range(1, 39)]))
    call(olga, "POST", f"{at}/rounds/{n}/close")
jobs = [(size, t) for size in (8, 4, 2, 1) for t in range(39)] + [(15, -1)] * 44
call(olga, "POST", at + "/rounds", dict(jobs=[job(f"j{i}", *j) for i, j in enumerate(jobs)]))
plain = [x * 1000 // 1245 for x in accumulate([0] + [size for size, _ in jobs])]
for c, rank in enumerate(ranks):  # Each ballot makes a job count its place in `rank`.
    crew = dict(name=f"c{c}", people=1, minutes=15, leader=f"m{c}", training=[f"t{t}" for t in rank])
    call(olga, "PUT", f"{at}/crews/{c + 1}", crew)
    want = {i: rank.index(t) if t >= 0 else 0 for i, (_, t) in enumerate(jobs) if t in rank + [-1]}
    want[199] = max(0, sum(plain[i + 1] - plain[i] - x for i, x in want.items()))
    cum = [-(-x * 1000 // sum(want.values())) for x in accumulate([0, *want.values()])]
    points = {f"j{i}": cum[k + 1] - cum[k] for k, i in enumerate(want)}
    call(who[c], "PUT", at + "/rounds/60/ballot", dict(points=points))
call(olga, "POST", at + "/rounds/60/close")  # 422
```

### For the owner to decide
**Two crews can each get the very job that they dread.** The Otters and the Moles each have 1 person
and 480 minutes. The jobs, in order, are gate (240), drains (480) and campsite (240). The Otters vote
10, 0, 990, and the Moles 20, 980, 0. The Otters get the gate and the campsite (dread 1,000), and the
Moles the drains (980). With the two lists exchanged, the dread would be 0 and 20, and that's what
happens if the drains are listed first. README.md allows this, since no single move or swap helps,
but it's the case that SPEC.md opens with. It's common when shifts are nearly full. These drawn rounds
had 2 or 3 crews and 4 to 8 jobs, all covered, and were compared with every possible assignment:

| Work, as a part of the hours | Rounds | The heaviest load could be 100 or more lighter | Every crew's could be lighter |
|-|-|-|-|
| 50% | 1,000 | 1 | 20 |
| 80% | 934 | 51 | 47 |
| 95% | 562 | 144 | 89 |

### What else was tried, with no fault
- Upgrading data that three earlier builds saved (00eecf8, b0dd4a3 and cbab8de), in turn and directly.
  Sessions, ballots and rounds read the same. Old rounds could be closed, signed off and carried, old
  sign-offs could be taken back, and the credits added up. A build from before reports refused the
  new data, and left it whole.
- 60 kills and stops while six organizers made 56,766 writes, each retried with its `Idempotency-Key`.
  Nothing was lost or done twice.
- A data file that couldn't grow. The write got 507, and a restart showed just the accepted ones.
- The largest festivals, sent as escaped JSON, and then deleted by the route and by deleting the
  organizer's account, with a kill just after.
- Closing just after a leader deletes their account. Their ballot still counts until the cleanup,
  which came about 10 ms after the reply, as NOTES.md allows.
- Paging through 236 festivals, misspelled fields, odd ids and numbers in paths, and one key used by
  several callers. The log showed no ballot's points, even for refused ones.

## 2027-01-09, at 1b2f4c1
**No bug found.** The gaps below were each seen on the built server. They keep the written rules, but
could hurt a user.

### What was tried
- 203 drawn festivals of 12 rounds, against a model written for this review: counted points, credits,
  2,058 closings, 4,066 sign-offs, 2,699 of them taken back, and 1,038 carries. All agreed. Eight
  were also read back after a kill and a restart, and were the same.
- Strangers, leaders, a deleted account's name used again, repeated and reused keys, 16 callers taking
  back one sign-off at once, and a deadline that passed while the server was down.
- Odd numbers, dates, names and JSON, such as repeated fields, null, NUL and no-break spaces.
- The largest festival: 40 voting crews and 60 rounds of 200 jobs, with the longest names, each signed
  off, taken back and carried. No request took over 0.11 s. A search of 12,000 rounds for a slow
  closing found none slower.
- A second server on one data folder, a linked folder, and a damaged file. The second server and the
  damaged file are refused. The exception is a file cut short after a kill: the server starts with
  what's left, and its log says that it dropped the end.

### For the owner to decide, worst first
1. **A job can be `no_time` while two crews are nearly idle.** The Otters (drains, hazmat), Stoats
   (heights, hazmat) and Weasels (power, hazmat) each have 1 person and 120 minutes. The Moles
   (drains, litter) and Voles (litter) each have 10 people and 480 minutes. The jobs, in order, are
   gutters (120, heights), cables (120, power), 16 fields (50 each, litter), two drains (60 each,
   drains) and asbestos (90, hazmat). Nobody votes. The Otters get both drains, and the asbestos is
   uncovered. The Moles have 440 minutes to spare, and need 12 for the drains, which would cover
   everything. With 10 fields, that's what happens. README.md allows this, as a search that's cut
   short. It's rare: handing one crew's jobs to others would have made room in 9 of 1,500 drawn
   rounds with 10% too much work (by a single move in 6), and in none of 4,500 with time to spare.
2. **Carrying makes a sign-off final, even if nothing was carried.** Sign off round 1 with no
   leftovers, open round 2 with `carry_from` 1, and close it. Taking back round 1's sign-off gets 409
   `already_carried` for good. The ticket allows it "after later rounds have opened or closed", and
   an organizer who carries each day can't mend a late report once the next round closes. This is
   the open question in NOTES.md.
3. **Absorbing can stop a daily job from being done at all.** Two crews have 1 person and 480 minutes
   each. Bins (400) is assigned, and 100 is reported left. The next day's bins (400) absorbs that,
   and at 500 it fits nobody, so it's `no_time` and both crews get empty lists. The day after, it's
   900. Opening the round gives no warning. Under another name, the new job would fit.
4. **Skipping a short, dreaded job costs almost nothing.** One of two crews has drains (10
   person-minutes, 490 points) and a field (470, 10 points), and leaves all of the drains. It
   forfeits 10 of its 500 points, and its correction is -5. README.md names this.
5. **Dreading a job that's left out puts a crew in debt.** Two crews of 1 person and 480 minutes have
   jobs of 240, 240, 240 and 480, so the last is uncovered. With no votes, the first crew does two
   jobs and gains 100. If it puts its 1,000 on the last job, it still does two, and loses 100.
   README.md names this.
6. **One organizer can take more than the 300 MB in NOTES.md.** Signing off the largest round and
   taking it back, 1,500 times with new `Idempotency-Key`s, took the server from 75 MB to 800 MB.
   With a limit of 1 GB, it stopped keeping those replies at about half. That caller's later repeats
   got 409 `already_done` in place of the first reply, and others could still vote and close.

The owner has already accepted that totals give ballots away. That's still so: with two crews and two
jobs, each crew's `dread` told its whole ballot.
