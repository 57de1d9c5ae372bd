// Carrying a round's leftovers into a later one.
import json
import server/scenarios { kill, start }
import ../main { with_server }
import ../samples { asbestos, needing, new_job }
import ../work { Crew, Job }
import ./first_day { first_day, reported_day, second_day, signed_off_day }
import ./replies { column, job_names, refusal }
import ./setup { TestFestival, moles, mudstock, round_form, two_lone_crews, usual_round }

with scenarios

// The form of a round that carries the first one's leftovers.
fn carrying(jobs: List<Job>, drop: List<Text> = []) -> Text {
  round_form(jobs, carry_from: 1, drop: drop)
}

test "leftovers come first in the round that carries them, unless a new job absorbs them" {
  with_server(() => {
    (festival, first) = reported_day()
    expect column(first.sign_off(), "correction") == [17, -78, 61, 0]

    opened = festival.open(second_day)
    expect opened.int_at("carry_from") == 1 and opened.json_at("drop") == "[]"
    expect opened.json_at("jobs")
      == `[{"name":"asbestos","person_minutes":60,"min_people":1,"training":["hazmat"],"carried":60},`
        + `{"name":"campsite","person_minutes":120,"min_people":2,"training":[],"carried":120},`
        + `{"name":"signs","person_minutes":90,"min_people":1,"training":[],"carried":0},`
        + `{"name":"Drains","person_minutes":440,"min_people":2,"training":[],"carried":240}]`
    expect first.show().int_at("carried_to") == 2

    (second, ballot) = (festival.round(2), `{"points":{"campsite":400,"Drains":600}}`)
    expect festival.leader("ann").put("{second.path}/ballot", ballot).status() == 204
    closed = second.close()
    expect closed.json_at("jobs") == opened.json_at("jobs") and closed.int_at("carry_from") == 1
    expect refusal(festival.open(`{"carry_from":1}`)) == "409 already_carried"
  })
}

test "canceling a round frees the leftovers that it took" {
  with_server(() => {
    (festival, first) = reported_day()
    signed = first.sign_off()
    second = festival.open_round(second_day)
    expect second.cancel().int_at("carry_from") == 1
    expect first.show().body == signed.body and not signed.contains("carried_to")
    expect refusal(second.report(festival.organizer, 1, `{}`)) == "409 not_closed"
    expect refusal(second.sign_off()) == "409 not_closed"
    expect refusal(festival.open(`{"carry_from":2}`)) == "409 not_signed_off"

    third = festival.open(
      each(
        `{"carry_from":1,"drop":["asbestos"]}`,
        `{"carry_from":1,"drop":["asbestos","asbestos"],"jobs":[]}`,
      )
    )
    expect third.json_at("drop") == `["asbestos"]`
    expect third.json_at("jobs")
      == `[{"name":"drains","person_minutes":240,"min_people":1,"training":[],"carried":240},`
        + `{"name":"campsite","person_minutes":120,"min_people":2,"training":[],"carried":120}]`
    expect first.show().int_at("carried_to") == 3

    shown = [1, 2, 3].map(number => festival.round(number).show().body)
    kill()
    start([])
    expect [1, 2, 3].map(number => festival.round(number).show().body) == shown
  })
}

test "a round with no leftovers may be carried, and an open round is the first refusal" {
  with_server(() => {
    (festival, first) = usual_round()
    expect first.close().status() == 200 and first.sign_off().json_at("leftovers") == "[]"

    bins = [new_job("bins", 60)]
    second = festival.open(carrying(bins))
    expect second.int_at("number") == 2 and second.int_at("jobs.0.carried") == 0
    for from in [1, 9] {
      expect refusal(festival.open(round_form(bins, carry_from: from))) == "409 round_open"
    }

    expect refusal(first.take_back()) == "409 already_carried"
  })
}

test "carrying needs a sign-off and keeps the limits, and a refusal changes nothing" {
  with_server(() => {
    (festival, first) = first_day()
    expect refusal(festival.open(`{"carry_from":1}`)) == "409 not_signed_off"
    for from in [9, 0, -1] {
      expect festival.open(round_form([], carry_from: from)).status() == 404
    }

    signed = first.sign_off()
    expect refusal(festival.open(carrying([], ["bins"]))) == "400 unknown_job"
    expect festival.open(carrying([], ["asbestos"])).status() == 400
    many = List.filled_by(200, at => new_job("job {at}", 1))
    expect festival.open(carrying(many)).status() == 400
    expect festival.open(carrying([new_job("asbestos", 999_941)])).status() == 400
    twins = [new_job("drains", 90), new_job("Drains", 200)]
    expect refusal(festival.open(carrying(twins))) == "400 repeated_job"
    expect refusal(festival.open(round_form(drop: ["asbestos"]))) == "400 unknown_job"
    expect festival.open(`{}`).status() == 400
    forged = `{"carry_from":1,"jobs":[{"name":"signs","person_minutes":90,"carried":90}]}`
    expect festival.open(forged).status() == 400
    expect festival.round_count() == 1
    expect first.show().body == signed.body

    opened = festival.open(carrying([new_job("asbestos", 999_940)]))
    expect opened.int_at("number") == 2
    expect opened.json_at("jobs")
      == `[{"name":"asbestos","person_minutes":1000000,"min_people":1,"training":["hazmat"],`
        + `"carried":60}]`
  })
}

test "a job that absorbs a leftover doesn't go to a crew that couldn't have done that" {
  with_server(() => {
    (festival, _) = signed_off_day()
    campsite = needing("heights", "campsite", 100)
    expect festival.open(carrying([new_job("Asbestos", 30), campsite])).json_at("jobs")
      == `[{"name":"drains","person_minutes":240,"min_people":1,"training":[],"carried":240},`
        + `{"name":"Asbestos","person_minutes":90,"min_people":1,"training":["hazmat"],"carried":60},`
        + `{"name":"campsite","person_minutes":220,"min_people":2,"training":["heights"],"carried":120}]`
    expect festival.round(2).close().json_at("uncovered")
      == `[{"name":"Asbestos","reason":"no_qualified_crew"},`
        + `{"name":"campsite","reason":"no_qualified_crew"}]`
  })
}

test "an absorbed leftover's training counts toward the 20, and a dropped one's doesn't" {
  with_server(() => {
    (festival, _) = signed_off_day()
    twenty = Job { ..asbestos(30), training: List.filled_by(20, at => "kind-{at}") }
    expect refusal(festival.open(carrying([twenty]))) == "400 bad_request"
    expect festival.round_count() == 1

    heights = Job { ..asbestos(30), training: ["heights"] }
    second = festival.open(carrying([heights]))
    expect second.int_at("number") == 2
    expect second.json_at("jobs.2.training") == `["heights","hazmat"]`

    expect festival.round(2).cancel().status() == 200
    third = festival.open(carrying([heights], ["asbestos"]))
    expect third.int_at("number") == 3
    expect third.json_at("jobs.2")
      == `{"name":"asbestos","person_minutes":30,"min_people":1,"training":["heights"],"carried":0}`
  })
}

// Two lone crews, whose first round is signed off with 100 of its bins' 400 person-minutes left.
fn with_bins_left(name: Str = "bins") -> TestFestival {
  festival = mudstock(two_lone_crews)
  expect job_names(festival.run_round([new_job(name, 400)]), 0) == [name]
  left = json.object().put(name, 100).finish()
  expect festival.round(1).report(festival.organizer, 1, left).status() == 204
  expect festival.round(1).sign_off().status() == 200
  festival
}

test "a job isn't allowed to outgrow every crew by absorbing a leftover" {
  with_server(() => {
    festival = with_bins_left()
    for job in [new_job("bins", 400), new_job("Bins", 381), new_job("bins", 480)] {
      refused = festival.open(carrying([new_job("signs", 500), job]))
      expect refusal(refused) == "409 too_long"
      expect [job.name[..], "rename", "drop"].all(word => refused.text_at("message").contains(word))
    }

    expect festival.round_count() == 1
    expect not festival.round(1).show().contains("carried_to")

    late = round_form([new_job("bins", 400)], closes_at: Clock.now() - 1s, carry_from: 1)
    expect refusal(festival.open(late)) == "400 past_deadline"

    opened = festival.open(carrying([new_job("bins", 380)]))
    expect opened.int_at("number") == 2
    expect opened.int_at("jobs.0.person_minutes") == 480 and opened.int_at("jobs.0.carried") == 100
  })
}

test "the refusal names the first job that's too long, by the crews' hours at opening" {
  with_server(() => {
    (festival, first) = usual_round()
    expect first.close().status() == 200
    expect first.report(festival.leader("ann"), 1, `{"campsite":100}`).status() == 204
    expect first.report(festival.leader("bo"), 2, `{"drains":100}`).status() == 204
    expect first.sign_off().status() == 200

    voles = Crew { name: "Voles", people: 2, minutes: 0 }
    expect festival.add_crew(voles).status() == 201
    form = carrying([new_job("Campsite", 400), new_job("drains", 400)])
    refused = festival.open(form)
    expect refusal(refused) == "409 too_long" and refused.text_at("field") == "Campsite"
    expect refused.text_at("message").starts_with("Campsite")

    expect festival.replace_crew(3, Crew { ..voles, minutes: 250 }).status() == 200
    opened = festival.open(form)
    expect opened.int_at("number") == 2
    expect [0, 1].map(at => opened.int_at("jobs.{at}.person_minutes")) == [500, 500]
  })
}

test "the refusal has the job's whole name, whatever is in it" {
  with_server(() => {
    name = each("🧹".repeat(80), "\"a\" \{b}\n\\c")
    refused = with_bins_left(name).open(carrying([new_job(name, 400)]))
    expect refusal(refused) == "409 too_long" and refused.text_at("message").contains(name)
  })
}

// Opens and cancels a round that carries the first one's leftovers. Returns its jobs' sizes.
fn sizes_when_carrying(festival: TestFestival, job: Job, drop: List<Text> = []) -> List<Int> {
  canceled = festival.open_round(carrying([job], drop)).cancel()
  json.decode<List<Job>>(canceled.json_at("jobs")).map(it => Int(it.person_minutes))
}

test "a job that's renamed, or was out of reach anyway, or that a crew can fit, isn't refused" {
  with_server(() => {
    festival = with_bins_left()
    expect sizes_when_carrying(festival, new_job("more bins", 400)) == [100, 400]
    expect sizes_when_carrying(festival, new_job("bins", 400), ["bins"]) == [400]
    expect sizes_when_carrying(festival, new_job("bins", 481)) == [581]
    expect sizes_when_carrying(festival, needing("hazmat", "bins", 400)) == [500]

    expect festival.replace_crew(2, Crew { ..moles, people: 2 }).status() == 200
    expect sizes_when_carrying(festival, new_job("bins", 400)) == [500]
  })
}
