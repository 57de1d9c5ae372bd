# Dividing the Dirty Work

An HTTP service that shares a festival's cleanup among crews, so that their loads feel fair.

An organizer sets up the crews, and opens a round of jobs each day. Each crew's leader privately
spreads 1,000 dread points across those jobs. At closing, the service covers as much as it can find
room for, given training and hours, most urgent job first. Then it trades jobs between crews to
lighten the load that feels heaviest. If a crew could then fit an uncovered job by giving up less
urgent ones, or by handing some to another crew, it does, and the trading goes on. Each crew gets an
ordered list, and what's still uneven is carried into the next round as credit. Afterwards the crews
report what's left, the organizer signs the day off, which corrects the credits, and a later round
can take over the unfinished work. Until one does, a sign-off can be taken back.

## Running it

    stet build
    tmp/main

It listens on `HOST` and `PORT` (127.0.0.1 and 8080), and keeps its data in the folder `DATA`
(data/). If it's reached by a domain name, list that in `HOSTS`.

## A first round

```sh
api=127.0.0.1:8080
field() { python3 -c "import json, sys; print(json.load(sys.stdin)['$1'])"; }
join() { curl -s $api/join --json "{\"name\": \"$1\", \"password\": \"a long password\"}" | field token; }
call() { curl -s -w '\n' -H "Authorization: Bearer $1" -X "$2" "$api$3" --json "$4"; }

olga=$(join olga) ann=$(join ann) bo=$(join bo)
at=/festivals/$(call $olga POST /festivals '{"name": "Mudstock"}' | field id)
call $olga POST $at/crews '{"name": "Otters", "leader": "ann", "people": 4, "minutes": 480}'
call $olga POST $at/crews '{"name": "Moles", "leader": "bo", "people": 2, "minutes": 480}'
call $olga POST $at/rounds '{"jobs": [
  {"name": "drains", "person_minutes": 240},
  {"name": "campsite", "person_minutes": 480, "min_people": 2},
  {"name": "asbestos", "person_minutes": 60, "training": ["hazmat"]}]}'

call $ann PUT $at/rounds/1/ballot '{"points": {"drains": 800, "campsite": 200}}'
call $bo PUT $at/rounds/1/ballot '{"points": {"drains": 300, "campsite": 700}}'
call $olga POST $at/rounds/1/close '{}'
```

The Otters get the campsite and the Moles get the drains. The Moles bore 100 points more, so they
start tomorrow 50 in credit, and the Otters 50 in debt. The last reply ends with:

```json
"crews": [
  {"number": 1, "name": "Otters", "voted": true, "reported": false,
   "jobs": [{"name": "campsite", "minutes": 120, "left": 0}],
   "minutes": 120, "dread": 200, "credit_before": 0, "credit_after": -50},
  {"number": 2, "name": "Moles", "voted": true, "reported": false,
   "jobs": [{"name": "drains", "minutes": 120, "left": 0}],
   "minutes": 120, "dread": 300, "credit_before": 0, "credit_after": 50}],
"uncovered": [{"name": "asbestos", "reason": "no_qualified_crew"}],
"signed_off": false
```

## A second day

The Moles go home with half of the drains still to do. The Otters don't report, so they count as
having done their whole list.

```sh
call $bo PUT $at/rounds/1/crews/2/report '{"left": {"drains": 120}}'
call $olga POST $at/rounds/1/sign-off '{}'
call $olga POST $at/rounds '{"carry_from": 1, "drop": ["asbestos"], "jobs": [
  {"name": "bins", "person_minutes": 90},
  {"name": "Drains", "person_minutes": 60}]}'
```

The Moles forfeit half of their 300 points, and the two crews share those 150. So the corrections
are 75 and -75, and the credits become 25 and -25. The leftovers are the drains and the asbestos.
Round 2 abandons the asbestos, and its own drains absorb what was left of yesterday's:

```json
"carry_from": 1, "drop": ["asbestos"],
"jobs": [
  {"name": "bins", "person_minutes": 90, "min_people": 1, "training": [], "carried": 0},
  {"name": "Drains", "person_minutes": 180, "min_people": 1, "training": [], "carried": 120}]
```

**Reports.** A job that a report leaves out is done, and a later report replaces it. Once the
organizer has reported for a crew, only the organizer may again.

**Signing off** is optional, and may come after later rounds. It freezes the reports.
- A crew's `forfeit` is its `dread`, times its person-minutes left, over its list's person-minutes,
  rounded down.
- The crews that didn't have that day off share all the forfeits equally. Odd points go to those
  with the highest `credit_before` plus `dread`, and in a tie to the lowest number.
- A crew's `correction` is its share less its forfeit, and is added to its present credit. The
  round's lists, `dread` and `credit_after` stay as they were.
- The round's `leftovers` are its uncovered jobs and those with work left, in their old order.

Forfeits go by person-minutes to keep ballots secret, so skipping a short, dreaded job costs too
little.

**Taking back a sign-off** subtracts each crew's `correction` from its present credit, and changes no
later round. The round then reads as it did just before, so its reports may be replaced and it may be
signed off again. While another round holds its leftovers, this gets 409 `already_carried`, since new
reports would lose or double that work. So cancel that round first. Once it has closed, the sign-off
is final.

**Carrying.** The leftovers that aren't dropped come first, and then the new jobs. A new job with a
leftover's name, ignoring case, gains its person-minutes but keeps its own place and spelling. It
needs the larger `min_people` of the two, and its `training` is its own, followed by each of the
leftover's that it doesn't have yet. To ask for less, drop the leftover. The jobs that result have to
keep the usual limits, such as 20 trainings. A round's leftovers are carried once, and it then shows
`carried_to`. Canceling the round that took them frees them all.

Opening gets 409 `too_long` if a new job absorbs a leftover and no crew could do the result, though
some crew could if it had only the new job's own person-minutes. The crews count as they are at
opening. The message names the first such job, so rename that or drop its leftover. This comes after
every other refusal, opens no round and leaves the leftovers free.

## Trades and hand-overs

In a **trade**, two crews move a job, swap two, exchange two jobs for one, or exchange their whole
lists. Both have to be qualified and within their hours, and it has to lighten the heavier of their
loads. None is left in the final lists, unless the search reaches its limit.

That **limit** is 60 million steps for a round, where a step is the work of weighing one possible
trade. It's counted and not timed, so the same round always gets the same lists. The trades made by
then stand, and every other promise still holds. Of 10,000 drawn rounds of 200 jobs, with the few
crews and full shifts that take the most, half took under a million steps. No drawn round has taken
25 million.

In a **hand-over**, a crew makes room for an uncovered job by passing one job, two jobs or its whole
list to one other crew that's qualified and has the time. It may make a load heavier, and it
uncovers nothing. No job is left out where one would make room, even once the limit is reached.
Longer rearrangements may still be missed, such as passing jobs to two different crews, so a job can
be `no_time` although there's a way to fit it.

## How your points count

You may spread your points as you like, and your ballot reads back as you cast it. But your opinion
only counts where your crew could work. A crew *could do* a job if, at closing, it has the people
and the training, and that job alone fits its minutes. *Plain points* are 1,000 spread by
person-minutes over the jobs that some crew could do. If you don't vote, those are what count.
Otherwise:

1. A job that no crew could do counts 0.
2. A job that only other crews could do counts its plain points.
3. The rest of your 1,000 goes to the jobs that you could do, in proportion to your ballot.
4. The jobs that you alone could do share at most twice their plain points. If step 3 gave them
   more, they share exactly twice, and your other jobs share what's left, each in proportion to
   your ballot.

Where you gave nothing to the jobs that are sharing some points, they share by person-minutes. Each
spread goes through its jobs in order and rounds its running total down, so it adds up exactly. If
no crew could do any job, everything counts 0.

Say that the asbestos, the drains and the campsite take 200, 400 and 400 person-minutes, and only
the Otters have hazmat. If the Moles vote 800, 150 and 50, that counts as 200, 600 and 200. If the
Otters put all 1,000 on the asbestos, that counts as 400, 300 and 300.

Loads, trades, each crew's published `dread` and the credits all use these counted points, which
are as secret as your ballot. The counting has two limits:
- Points still count on a job that's left out because the shifts are full, so they make your other
  jobs seem lighter.
- Step 4 can't tell gaming from real dread. A leader can still claim twice the plain points for a
  job that they don't mind, and one who truly dreads it more gets no more.

## Routes

`…` stands for `/festivals/:id`. A field in brackets is optional. A festival is a 404 to anyone but
its organizer and its leaders.

| Route | Who | What |
|-|-|-|
| `POST /join`, `POST /login` | anyone | Takes `name` and `password`, and returns a bearer `token` |
| `POST /logout`, `DELETE /me` | a member | Deleting the account needs its `password`, from ten minutes after logging in |
| `POST /festivals` | a member | Takes a `name`. The caller becomes its organizer |
| `GET /festivals` | a member | The caller's festivals. To page, pass `limit`, and the reply's `next` as `from` |
| `GET …` | organizer, leaders | The crews and their credits |
| `DELETE …` | organizer | Deletes it, with its rounds and ballots |
| `POST …/crews`, `PUT …/crews/:number` | organizer | `name`, `people`, the `minutes` it can work in a round, [`training`] and [`leader`], a member's name |
| `POST …/rounds` | organizer | `jobs`, most urgent first, and [`closes_at`] in RFC 3339. A job has `name`, `person_minutes`, [`min_people`] and [`training`]. With [`carry_from`], a signed-off round's number, it also takes [`drop`], and `jobs` is optional |
| `GET …/rounds`, `GET …/rounds/:number` | organizer, leaders | An open round shows which crews have voted, and a closed one shows the job lists |
| `PUT …/rounds/:number/ballot`, and `GET` | a leader | Their own `points`, by job name, which add up to 1,000 |
| `POST …/rounds/:number/close` | organizer | Closes it now. Otherwise it closes at `closes_at`, if it has one |
| `POST …/rounds/:number/cancel` | organizer | Ends it with no lists and no credits |
| `PUT …/rounds/:number/crews/:crew/report` | its leader, organizer | The person-minutes `left` on that crew's jobs in a closed round, by job name |
| `POST …/rounds/:number/sign-off` | organizer | Freezes the reports, corrects the credits and shows the leftovers |
| `DELETE …/rounds/:number/sign-off` | organizer | Takes the sign-off back, unless another round holds the leftovers |
| `GET /healthz` | anyone | Whether the server is up |

A write that repeats an `Idempotency-Key` header gets the first reply. A member may organize 10
festivals, each with 40 crews and 60 rounds of 200 jobs. The slowest closing seen took 0.2 s, and
one that used all of its steps would take up to about 0.5 s.

## What's proved, and what isn't

The proofs are about what the service works out and saves, and they trust sign-in and the store.
They don't say that a request is accepted, that what's saved is what was sent, or that a reply shows
what's saved. Nor do they rule out a panic, which fails the request and saves nothing.

**Proved of counting the points,** for any jobs, crews and ballots (src/counting.stet and
ballot.stet):
- Every ballot adds up to 1,000. So do every crew's counted points, if some job could be done.
- A job that no crew could do counts 0. One that only other crews could do counts its plain points,
  whatever the leader gave it, and so does every job of a crew that didn't vote.
- Plain points are in proportion to person-minutes, to within a point.
- The jobs that a crew alone could do count, together, at most twice their plain points.

That the counted points follow the leader's ballot, as steps 3 and 4 say, is only tested.

**Proved of dividing a round,** for any jobs, crews, counted points and credits (src/division.stet,
cover.stet, urgency.stet, hand_over.stet, balance.stet and trade.stet):
- Each job is on exactly one list or is reported as uncovered, and each list is in order of urgency.
- A crew has the people and the training for every job on its list, and the list fits its hours.
- No uncovered job could be added to any qualified crew's list in the time that it has left.
- Nor could a qualified crew fit an uncovered job by giving up only less urgent ones. So the most
  urgent job that anyone could do is always covered.
- Nor could it by a hand-over of one job, two jobs or its whole list. A hand-over uncovers nothing.
- The first assignment takes the jobs in order, and covers each one if moving one other job would
  make room for it just then.
- After that, a covered job is only left out to make room for a more urgent one.
- Each trade leaves both crews lighter than the heavier of them was, and uncovers nothing.
- Unless the steps ran out, no two crews could lighten the heavier of their final loads by a move, a
  swap, two jobs for one or their whole lists. That needn't be the fairest division possible.
- At most 60 million possible trades are weighed, and the whole division ends.

That ordinary rounds don't run out of steps is only tested, and so is how long a closing takes. The
proof puts no useful limit on how often room is made.

**Proved of closing** (src/closing.stet): the saved lists are the division of that round's jobs
among the crews as they are then, each with its own credit and the counted points of its present
leader's ballot.

**Proved of signing off** (src/sign_off.stet):
- Each forfeit, share and correction is as "A second day" says, down to who gets the odd points.
- The corrections sum to zero. A crew that did its whole list loses no credit, and no crew loses
  more than its dread.
- The leftovers are, in order, the whole of each job that's on no list, and what was reported as
  left of the others.

**Proved of carrying** (src/carry.stet):
- The new round's person-minutes are those of its new jobs, plus those of the leftovers that weren't
  dropped.
- The leftovers that aren't dropped or absorbed come first, unchanged. The new jobs follow, and one
  that absorbs nothing is unchanged.
- A job that absorbs a leftover gains its person-minutes, and needs at least the people and the
  training of both. That it needs no more, and the order of its training, are only tested.

Looking up the earlier round's leftovers, from its saved lists and reports, is only tested. These
proofs, and those about leftovers below, start from the ones that were found.

**Proved of the stored data,** for every route and background job (src/state.stet and credits.stet):
- Only its organizer sets up a festival or runs its rounds, though a leader may leave. A round that
  reaches its deadline is closed in the organizer's name.
- Only a crew's leader casts its ballot, and only while the round is open and before its deadline.
- A round's jobs are fixed, and a round that's over never changes, until its festival is deleted.
  Its reports and its sign-off are saved beside it.
- Only the organizer, or a crew's present leader who hasn't been overruled, reports for that crew.
  A report comes while the round is closed and not signed off, and leaves at most the whole of each
  job.
- Only the organizer signs off a round, and its forfeits and corrections follow from its reports. A
  sign-off never changes, and has to be taken back before there's another.
- Only the organizer takes back a sign-off, and not while an uncanceled round holds its leftovers.
  The round's reports stay.
- A festival has at most one open round.
- A festival's credits sum to zero. They start at zero, and only move when one of its rounds closes
  or is signed off, or a sign-off is taken back. Taking one back relies on a check, on every call,
  that its saved corrections sum to zero.
- Closing moves the credits just as the round's outcome shows. A working crew gains its dread less
  the working crews' average, rounded up or down. A crew with the day off keeps what it had.
- A sign-off moves each credit by just that crew's correction, and taking it back moves each by just
  the opposite, once. A crew that joined later keeps its own.
- A round's leftovers go to at most one uncanceled round, and only after its sign-off. What that
  round's jobs inherit adds up to exactly those leftovers, less the ones that it drops by name.
- When a round opens, each leftover that it doesn't drop has a job of that name, which needs at least
  its people and its training. Rounds that an older version saved may ask for less.
- No round opens with a job that's too long for every crew only because of the person-minutes that
  it absorbed. Rounds that an older version saved may have one.
- In a closed round, each job is on one qualified crew's list or is uncovered. The lists fit their
  crews' hours, and no uncovered job fits a qualified crew's spare time.
- No change touches more than one festival.

**Proved of deleting an account** (src/state.stet): the cleanup doesn't call itself done while that
member still has a festival, a crew or a ballot. That it gets there is only tested.

**Proved of secrecy** (src/main.stet): a stored ballot is only read for the member who cast it, or
by the one function that divides a round. Only closing calls that function. It can't save, log or
refuse, and returns just the lists, their totals and the uncovered jobs. This says nothing of a
ballot on its way to being stored, of timing, of a panic's message, or of code that compares a sealed
ballot with a guess. The data folder isn't encrypted. The totals do tell something of the ballots,
and in a round of two jobs they can tell everything (NOTES.md).

**Only checked as the server runs:** the quotas, that names differ, and that nobody leads two crews
at a festival.

**Only tested:**
- That valid requests are accepted and saved as they were sent, and that replies show the saved
  lists and credits, with the right reason for an uncovered job. Drawn festivals of up to 4 crews
  and 7 jobs are run through the server for five days, and compared with a plain model. Others run
  for six, with reports, late sign-offs, taking those back, carrying and canceling.
- That `too_long` refuses no other round, comes last, and names the first such job.
- That a round reads as it did before, once its sign-off is taken back.
- That the jobs that a crew could do share their points as steps 3 and 4 say, and how each spread is
  rounded. Drawn ballots are compared with the model.
- That no reply gives a vote away while its round is open, or tells more afterwards than the lists
  and each crew's total.
- That only its organizer and its leaders can see a festival, and that festivals are kept apart.
- That urgent jobs do as well as they could. Up to 8 jobs and 4 crews, coverage matches a search of
  every assignment. Up to 40 crews that each have time for one job, urgent jobs that are known to
  fit are all covered. In other rounds, the search for room may be cut short.
- That the crew that makes room for a job is the one that gives up the least urgent work, and that
  nothing is given up while a qualified crew has room. That a hand-over is for the most urgent job
  that it can be, and is of one job or two where that's enough.
- That the heaviest crew trades first, and that a closing's odd points go on the heaviest crews'
  shares.
- That the largest round closes within the server's limit of 1 s, and so does one that was built to
  need thousands of trades, which gets the same lists at its deadline. A round that went over that
  second would get 422, and stay open.
- That drawn rounds of 200 jobs finish their trading within the steps, with 2 to 40 crews, even when
  credits are far apart, or many jobs have to make room for urgent ones.
- That a round closes itself at its deadline, and what happens in races, crashes and full disks.
