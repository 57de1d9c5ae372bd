// Reads what the scenes look for in the server's replies.
import server/scenarios { Reply }

// The list of the crew at this position in a closed round.
pub fn job_names(closed: Reply, crew: Int) -> List<Text> {
  count = closed.int_at("crews.{crew}.jobs.size")
  List.filled_by(count, at => closed.text_at("crews.{crew}.jobs.{at}.name"))
}

// The Otters' dread and new credit, and then the Moles'.
pub fn totals(closed: Reply) -> List<(Int, Int)> {
  [0, 1].map(at => (closed.int_at("crews.{at}.dread"), closed.int_at("crews.{at}.credit_after")))
}
