# Dividing the Dirty Work

This is an HTTP service that shares a festival's cleanup among crews, so that their loads feel fair.
One crew would rather clear the campsite than touch the drains, and another feels the opposite.

Each day, an organizer opens a *round* of jobs, most urgent first. Each crew's leader privately
spreads 1,000 *dread points* across those jobs, with the most on the worst. When the round closes,
each crew gets a list of jobs that it has the people, the training and the hours for.

A crew's *load* is its own points for the jobs on its list, plus the *credit* that it brought from
earlier rounds. The service trades jobs between crews to lighten the heaviest load. A crew that
still bears more dread than the average gains the difference as credit, so it's likely to get an
easier day next time. A crew that bears less goes into debt. The credits always sum to zero.

## Running it

    stet build
    tmp/main

It listens on `HOST` and `PORT` (127.0.0.1 and 8080), and keeps its data in the folder `DATA`
(data/). If it's reached by a domain name, list that in `HOSTS`.

## A first round

With a new server running, paste this into another terminal. It needs curl and Python. Olga sets up
two crews and three jobs, Ann and Bo vote, and Olga closes the round.

```sh
api=127.0.0.1:8080
field() { python3 -c "import json, sys; print(json.load(sys.stdin)['$1'])"; }
join() { curl -s $api/join --json "{\"name\": \"$1\", \"password\": \"a long password\"}" | field token; }
call() { curl -s -w '\n' -H "Authorization: Bearer $1" -X "$2" "$api$3" --json "$4"; }

olga=$(join olga) ann=$(join ann) bo=$(join bo)
at=/festivals/$(call $olga POST /festivals '{"name": "Mudstock"}' | field id)
call $olga POST $at/crews '{"name": "Otters", "leader": "ann", "people": 4, "minutes": 480}'
call $olga POST $at/crews '{"name": "Moles", "leader": "bo", "people": 2, "minutes": 480}'
call $olga POST $at/rounds '{"jobs": [
  {"name": "drains", "person_minutes": 240},
  {"name": "campsite", "person_minutes": 480, "min_people": 2},
  {"name": "asbestos", "person_minutes": 60, "training": ["hazmat"]}]}'

call $ann PUT $at/rounds/1/ballot '{"points": {"drains": 800, "campsite": 200}}'
call $bo PUT $at/rounds/1/ballot '{"points": {"drains": 300, "campsite": 700}}'
call $olga POST $at/rounds/1/close '{}'
```

The Otters get the campsite and the Moles get the drains. Nobody is trained for the asbestos, so
it's *uncovered*. The Moles bore 100 points more, so they start tomorrow 50 in credit, and the
Otters 50 in debt. The last reply ends with this, laid out here for reading:

```json
"crews": [
  {"number": 1, "name": "Otters", "voted": true, "reported": false,
   "jobs": [{"name": "campsite", "minutes": 120, "left": 0}],
   "minutes": 120, "dread": 200, "credit_before": 0, "credit_after": -50},
  {"number": 2, "name": "Moles", "voted": true, "reported": false,
   "jobs": [{"name": "drains", "minutes": 120, "left": 0}],
   "minutes": 120, "dread": 300, "credit_before": 0, "credit_after": 50}],
"uncovered": [{"name": "asbestos", "reason": "no_qualified_crew"}],
"signed_off": false
```

## How your points count

A leader may spread the points in any way, but your opinion only counts where your crew could work.
A crew *could do* a job if, at closing, it has the people and the training, and that job alone fits
its minutes. *Plain points* are 1,000 spread by person-minutes over the jobs that some crew could
do. If you don't vote, those are what count. If you do, four rules apply:

1. A job that no crew could do counts 0.
2. A job that only other crews could do counts its plain points.
3. The rest of your 1,000 goes to the jobs that you could do, in proportion to your ballot.
4. The jobs that you alone could do share at most twice their plain points. If rule 3 gave them
   more, your other jobs share the excess.

Say that the asbestos, the drains and the campsite take 200, 400 and 400 person-minutes, and only
the Otters have hazmat. If the Moles vote 800, 150 and 50, that counts as 200, 600 and 200. If the
Otters put all 1,000 on the asbestos, that counts as 400, 300 and 300.

Loads and credits use these counted points, which are as secret as your ballot. Only their total for
your list is published, as your `dread`. The counting has two limits. Points still count on a job
that's left out because the shifts are full, so they make your other jobs seem lighter. And rule 4
can't tell gaming from real dread: a leader can still claim twice the plain points for a job that
they don't mind, and one who truly dreads it more gets no more.

## How the jobs are divided

The service first covers as many jobs as it can find room for, most urgent first. Then it makes
*trades*, in which two crews move a job, swap two, or exchange two jobs for one or their whole
lists. A trade has to lighten the heavier of their two loads.

If a crew could then fit an uncovered job, the service *makes room*, and the trading goes on. The
crew either gives up less urgent jobs, or makes a *hand-over* of one job, two jobs or its whole list
to one other crew. That may make a load heavier. Longer rearrangements can be missed, such as
passing jobs to two different crews, so a job can be `no_time` although there's a way to fit it.

The search for trades stops after 60 million *steps*, each the work of weighing one possible trade.
They're counted and not timed, so the same round always gets the same lists. The trades made by then
stand, and making room always runs to its end. No round drawn at random has taken 25 million steps.

## A second day

The Moles go home with half of the drains still to do, and Bo reports that. The Otters don't report,
so they count as having done their whole list. Olga signs the day off, and opens a round that
carries its *leftovers*, which are the uncovered jobs and the work that's left.

```sh
call $bo PUT $at/rounds/1/crews/2/report '{"left": {"drains": 120}}'
call $olga POST $at/rounds/1/sign-off '{}'
call $olga POST $at/rounds '{"carry_from": 1, "drop": ["asbestos"], "jobs": [
  {"name": "bins", "person_minutes": 90},
  {"name": "Drains", "person_minutes": 60}]}'
```

Signing off is optional, and it freezes the reports and corrects the credits. A crew forfeits the
same part of its dread as it left of its list's person-minutes, and that day's working crews share
the forfeits equally. Here the Moles forfeit 150 points, so the Otters' `correction` is 75 and the
Moles' is -75, and their credits become 25 and -25. Forfeits go by person-minutes to keep ballots
secret, so skipping a short, dreaded job costs too little.

Leftovers come first in the round that carries them, unless they're dropped, or a new job of the
same name *absorbs* one and takes on its work and its needs. Round 2 drops the asbestos, and its own
drains absorb what was left of yesterday's:

```json
"carry_from": 1, "drop": ["asbestos"],
"jobs": [
  {"name": "bins", "person_minutes": 90, "min_people": 1, "training": [], "carried": 0},
  {"name": "Drains", "person_minutes": 180, "min_people": 1, "training": [], "carried": 120}]
```

The resulting jobs have to keep the usual limits, such as 20 trainings. If absorbing would make a
job too long for every crew, opening gets 409 `too_long`, so rename that job or drop its leftover.

To mend a report, the organizer can take the sign-off back, which undoes its corrections. That gets
409 `already_carried` while another round holds the leftovers, so cancel that round first. Once it
has closed, the sign-off is final. NOTES.md has the finer points of all these rules.

## Routes

`…` stands for `/festivals/:id`. A field in brackets is optional. A festival is a 404 to anyone but
its organizer and its leaders.

| Route | Who | What |
|-|-|-|
| `POST /join`, `POST /login` | anyone | Takes `name` and `password`, and returns a bearer `token` |
| `POST /logout`, `DELETE /me` | a member | Deleting the account needs its `password`, from ten minutes after logging in |
| `POST /festivals` | a member | Takes a `name`. The caller becomes its organizer |
| `GET /festivals` | a member | The caller's festivals. To page, pass `limit`, and the reply's `next` as `from` |
| `GET …` | organizer, leaders | The crews and their credits |
| `DELETE …` | organizer | Deletes it, with its rounds and ballots |
| `POST …/crews`, `PUT …/crews/:number` | organizer | `name`, `people`, the `minutes` it can work in a round, [`training`] and [`leader`], a member's name |
| `POST …/rounds` | organizer | `jobs`, most urgent first, and [`closes_at`] in RFC 3339. A job has `name`, `person_minutes`, [`min_people`] and [`training`]. With [`carry_from`], a signed-off round's number, it also takes [`drop`], and `jobs` is optional |
| `GET …/rounds`, `GET …/rounds/:number` | organizer, leaders | An open round shows which crews have voted, and a closed one shows the job lists |
| `PUT …/rounds/:number/ballot`, and `GET` | a leader | Their own `points`, by job name, which add up to 1,000 |
| `POST …/rounds/:number/close` | organizer | Closes it now. Otherwise it closes at `closes_at`, if it has one |
| `POST …/rounds/:number/cancel` | organizer | Ends it with no lists and no credits |
| `PUT …/rounds/:number/crews/:crew/report` | its leader, organizer | The person-minutes `left` on that crew's jobs in a closed round, by job name |
| `POST …/rounds/:number/sign-off` | organizer | Freezes the reports, corrects the credits and shows the leftovers |
| `DELETE …/rounds/:number/sign-off` | organizer | Takes the sign-off back, unless another round holds the leftovers |
| `GET /healthz` | anyone | Whether the server is up |

A write that repeats an `Idempotency-Key` header gets the first reply. A member may organize 10
festivals, each with 40 crews and 60 rounds of 200 jobs. The slowest closing seen took 0.2 s, and
one that used all of its steps would take up to about 0.5 s. A closing that took more than the
server's limit of 1 s would get 422, and the round would stay open.

## What's proved, and what's only tested

The proofs are about what the service works out and saves, and they trust sign-in and the store.
They don't say that a request is accepted, that what's saved is what was sent, or that a reply shows
what's saved. Nor do they rule out a panic, which fails the request and saves nothing.
`stet prove --list-claims` lists every claim.

**Points.** It's proved that every ballot adds up to 1,000, and so do a crew's counted points if
some job could be done. Rules 1 and 2 of the counting are proved, and so are the limit in rule 4 and
that a crew which doesn't vote gets plain points. That the rest follows the ballot, and how it's
rounded, are only tested.

**Lists.** It's proved that each job is on exactly one qualified crew's list or is reported as
uncovered, and that each list is in order of urgency and fits its crew's hours. No crew could fit an
uncovered job in its spare time, by giving up less urgent jobs or by a hand-over, and a covered job
is only left out for a more urgent one. Closing saves those lists, worked out from the crews, their
credits and their present leaders' ballots. That urgent jobs do as well as they could is only
tested, in rounds of up to 8 jobs and 4 crews, and of up to 40 crews that each have time for one
job. In other rounds, the search for room may be cut short.

**Trades.** It's proved that each trade leaves both crews lighter than the heavier of them was, and
that no trade is left unless the steps ran out. That needn't be the fairest division possible. At
most 60 million possible trades are weighed, and the division is proved to end, but there's no
useful limit on how often room is made. So it's only tested that a closing takes under 1 s, with the
largest round and one that was built to be hard. It's also only tested that ordinary rounds don't
run out of steps, and which trade, hand-over or crew is chosen where several would do.

**Credits.** It's proved that a festival's credits start at zero and always sum to zero. They only
move as a closing or a sign-off shows, or back again when a sign-off is taken back. Taking one back
relies on a check, on every call, that its saved corrections sum to zero. The forfeits and
corrections are proved to follow from the reports. A sign-off takes nothing from a crew that did its
whole list, and no more than its dread from any other. Who gets a closing's odd points is only
tested.

**Leftovers.** It's proved that a round's leftovers go to at most one uncanceled round, and only
while it's signed off. That round inherits exactly the person-minutes that it doesn't drop. When it
opens, a job that absorbs a leftover needs at least its people and its training, and isn't too long
for every crew only because of what it absorbed, though an older version may have saved such jobs.
These proofs start from the leftovers that were found, and looking those up is only tested. So are
that an absorbing job needs no more than the two did, the order of its training, and that `too_long`
comes last, names the first such job and refuses no other round.

**Who may change what.** It's proved of every route and background job that only the organizer sets
up a festival, though a leader may leave, and only the organizer runs its rounds and their
sign-offs. A round that reaches its deadline is closed in the organizer's name. Only a crew's leader
votes for it, and only while the round is open and before its deadline. Only the organizer, or a
leader who hasn't been overruled, reports for a crew, and only on a closed round that isn't signed
off. A festival has at most one open round, and the jobs and lists of a round that's over never
change until its festival is deleted. The quotas, that names differ and that nobody leads two crews
are only checked as the server runs. That strangers can't see a festival is only tested.

**Secrecy.** It's proved that a stored ballot is only read for the member who cast it, or by the one
function that divides a round at closing. That function can't save, log or refuse, and returns just
the lists, their totals and the uncovered jobs. This says nothing of a ballot on its way to being
stored, of timing, of a panic's message, or of code that compares a sealed ballot with a guess. That
no reply tells more than the lists and totals is only tested. The totals do tell something, and in a
round of two jobs they can tell everything. The data folder isn't encrypted.

**Deleting an account.** It's proved that the cleanup doesn't call itself done while that member
still has a festival, a crew or a ballot. That it gets there is only tested.

**The rest is only tested.** Random festivals of up to 4 crews and 7 new jobs a day are run through
the server for five or six days, and its replies are compared with a plain model. Other tests cover
deadlines, races, crashes and full disks.
