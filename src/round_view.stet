// What everyone at a festival may see of a round.
import json { Json }
import ./round { Round }
import ./work { Job }

pub data RoundView is Json { number: Int, status: Text, jobs: List<Job> }

pub fn round_view(number: Int, round: Round) -> RoundView {
  RoundView { number, status: status_name(round), jobs: round.jobs }
}

pub fn status_name(round: Round) -> Text {
  match round.status {
    :open => "open"
    :canceled => "canceled"
  }
}
