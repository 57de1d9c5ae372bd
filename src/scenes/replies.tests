// Reads what the scenes look for in the server's replies.
import server/scenarios { Reply }

pub fn refusal(reply: Reply) -> Text { "{reply.status()} {reply.text_at("error")}" }

// One field of every crew in a round or a festival.
pub fn column(reply: Reply, field: Str) -> List<Int> {
  List.filled_by(reply.int_at("crews.size"), at => reply.int_at("crews.{at}.{field}"))
}

// The list of the crew at this position in a closed round.
pub fn job_names(closed: Reply, crew: Int) -> List<Text> {
  count = closed.int_at("crews.{crew}.jobs.size")
  List.filled_by(count, at => closed.text_at("crews.{crew}.jobs.{at}.name"))
}

// The Otters' dread and new credit, and then the Moles'.
pub fn totals(closed: Reply) -> List<(Int, Int)> {
  [0, 1].map(at => (closed.int_at("crews.{at}.dread"), closed.int_at("crews.{at}.credit_after")))
}
