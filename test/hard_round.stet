// Closes a valid round that's built to need thousands of trades, by hand and at its deadline.
// Without a limit on the trades' steps, such a round could take more than a closing's second, and
// then it could never be closed by hand. Its crews' credits are far apart, and a search chose their
// trainings and ballots so that each trade opens the way for another.
import json
import web
import ./built_server { join, start, stop }
import ./requests { Ballot, Crew, Job, Named, NewRound, Round }

const crew_count = 39
const shift = 15

// A word for each crew, with a letter for each of its trainings, from the least dreaded.
const rankings = """
  ipdmFMawoceAhnLKqfCI KyMszabxHlwcgIBrih BcFphxMlfidGIAsjDr busDEtwxcdJBpLAFmfoe
  sGgqCbKFHEkcxJevLfD MDagubifCvkjx wzLJvodeIDaGgfpHhyB lsBHEAjztMdrgkxhwcG HymweoxCIvBnaiFAjEr
  CiGxAMkKvemrjpBaq CrslKkpuvFwxgeMjmzf mqDyABxnvLHijlfdkJz wDbuBCmxGlsAjhtnf MIELkbnBydcxtojlf
  EtFIkBLoMnyvaKjbpxJD tpoyqmeibcGFxdjDh ruLkEyGbBKHcsmJqiaIe DzxtorbadGvBphmcuEwM
  suvtHDacojhgCqLFGKn vwqzupaktMhryosCJcFf sqhKyBwuDEoGAnHilF pvBisyugxeMwnrJEFDIb
  vKkJyjbCGrcHdfieqwm HxBdvwrJhALaCKDoMt ELpnbBHGqAFjlytMfuKa AFEqJIzhxtdjclkoKB
  MAipBrtlGCLDxfsIKz KxLJvAmrczBIqDf HDyJzseojgtEqwKkxdIC DdGyLaEpiHgebosBIctv HaJokMczjAinuEGCrhd
  GswhJxHtiaMCFAlyqf yFKgEruclzGHmsAvIwBC BvrdkuALxcqbHGeiln IMCDlifoGharFcxJAEw
  yrJzusipvwheHKFBAno CzBqtkFnuwHKiAoDp LowvjxbqnBKIHyulpEdG wIlsAJzvCMngocfkGKa
  """

const letters = "abcdefghijklmnopqrstuvwxyzABCDEFGHIJKLM"

fn training_of(crew: Size) -> List<Text> {
  word = rankings.words().get(crew) else panic("each crew has a word")
  word.bytes.map(letter => "{Int(letter)}")
}

fn kind(number: Size) -> Text { "{Int(letters[number])}" }

// Each kind of training has four jobs that fill a shift together. The others fill one alone.
fn hard_jobs() -> List<Job> {
  List.filled_by(200, at => match [8, 4, 2, 1].get(at / crew_count) {
    some(size) => Job { name: "j{at}", person_minutes: size, training: [kind(at % crew_count)] }
    none => Job { name: "j{at}", person_minutes: shift, training: [] }
  })
}

// Shares 1,000 points by these weights. `divide` rounds each running total.
fn spread(weights: [Int], divide: fn(Int, Int) -> Int) -> List<Int> {
  totals =
    List.filled_by(weights.size + 1, at => divide(1_000 * weights[..at].sum(), weights.sum()))
  List.filled_by(weights.size, at => totals[at + 1] - totals[at])
}

// Makes each job count its training's place in the crew's ranking. The last job takes the rest.
fn ballot_of(crew: Size) -> Ballot {
  (jobs, training) = (hard_jobs(), training_of(crew))
  plain = spread(jobs.map(job => job.person_minutes), (a, b) => a / b)
  var wanted = List.filled(jobs.size, 0), rest = 0
  for at, job in jobs {
    if job.training.first() is some(needed) { wanted[at] = training.find(needed) else continue }
    rest += plain[at] - wanted[at]
  }

  wanted[jobs.size - 1] = max(0, rest)
  points = spread(wanted, (a, b) => a.ceil_div(b))
  Ballot { points: Map.of_pairs(List.filled_by(jobs.size, at => (jobs[at].name, points[at]))) }
}

// A festival whose 59 rounds have set its crews' credits about 80 apart.
fn prepared_festival(olga: web.Client) -> Text {
  id = requests.new_festival(olga)
  for at in 0..crew_count {
    crew = Crew { name: "c{at}", leader: none, people: 1, minutes: 480, training: [kind(at)] }
    requests.add_crew(olga, id, crew)
  }

  jobs = List.filled_by(crew_count - 1, at => {
    Job { name: "j{at + 1}", person_minutes: at + 1, training: [kind(at + 1)] }
  })

  form = NewRound { jobs }
  for number in 1..60 {
    _ = requests.open(olga, id, form)
    _ = requests.close(olga, id, number)
  }

  for at in 0..crew_count {
    crew = Crew {
      name: "c{at}",
      leader: "m{at}",
      people: 1,
      minutes: shift,
      training: training_of(at),
    }

    requests.put(olga, "/festivals/{id}/crews/{at + 1}", json.encode(crew))
  }

  id
}

fn open_and_vote(olga: web.Client, leaders: [web.Client], id: Str, closes_at: Moment?) {
  _ = requests.open(olga, id, NewRound { jobs: hard_jobs(), closes_at })
  for at, leader in leaders { requests.vote(leader, id, 60, ballot_of(at)) }
}

fn check_rules(round: Round) {
  jobs = hard_jobs()
  requests.check_closed(round, jobs)
  for at, crew in round.crews {
    list = jobs.filter(job => crew.jobs.has(Named { name: job.name }))
    if list.sum(job => job.person_minutes) > shift { panic("a crew is over its hours") }
    if list.any(job => job.training.any(needed => not training_of(at).has(needed))) {
      panic("a crew has a job that it isn't trained for")
    }
  }
}

fn main() {
  server = start()
  (olga, leaders) = (join("olga"), List.filled_by(crew_count, at => join("m{at}")))
  (by_hand, by_deadline) = (prepared_festival(olga), prepared_festival(olga))
  open_and_vote(olga, leaders, by_deadline, Clock.now() + 10s)
  open_and_vote(olga, leaders, by_hand, none)

  // The server refuses a closing that takes over a second.
  began = Clock.monotonic()
  closed = requests.close(olga, by_hand, 60)
  Console.print("closed the hard round in {Clock.monotonic() - began}")
  check_rules(closed)

  twin = requests.wait_for_deadline(olga, by_deadline, 60)
  if twin != closed { panic("the same round got other lists") }
  stop(server)
}
