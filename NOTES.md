# Notes

## Open questions
SPEC.md leaves these open. Each has the answer that the service gives today.

- **How does crew size count?** A job needs a least number of people, and its work is given in
  person-minutes, so a larger crew finishes it sooner. Size doesn't change a crew's fair share of
  dread: every crew has the same number of points.
- **Does a load include credit?** Yes. A load is the credit that a crew brought in, plus its own
  points for its jobs. So a crew that is in debt may be given the most dread of the day.
- **What orders a job list?** The order in which the organizer listed the jobs, most urgent first.
  Ordering by dread would show everyone a sealed opinion.
- **What if a leader doesn't vote?** The crew's points are spread in proportion to each job's work.
- **Are opinions unsealed after closing?** No. But each crew's total dread is published, since it
  explains the credits. For a crew with one job, that total is its points for that job.
- **Should a leader be stopped from gaming the points?** Nothing stops it. A crew that puts all of
  its points on a job that only it can do will earn credit for it.

## Rules that must always hold
1. Every job is on the list of exactly one crew that's qualified for it, or is reported as uncovered.
2. No crew is given more work than fits in its hours.
3. No job is left uncovered while a qualified crew has time to spare for it.
4. A move or a swap is made only if it lightens the heavier of the two loads.
5. A festival's credits always sum to zero.
6. Every crew has the same number of dread points, and nobody else sees how its leader spread them.
7. A round closes once. After that, no ballot gets in and its job lists never change.
