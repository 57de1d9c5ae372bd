// One day's round of jobs.
import ./work { Job }

// The most urgent come first.
pub type Jobs = List<Job> where 1 <= it.size <= 200

pub type Status = open | canceled

// The jobs never change, so that every ballot is about the same ones.
pub data Round { jobs: Jobs, status: Status }
