// Why a day's total follows the outcomes as they change.
part of search

proof fn total_follows_outcome(jobs: [Job], outcomes: [Outcome], id: Int, outcome: Outcome) {
  require jobs.size == outcomes.size, 0 <= id < jobs.size
  claim every day: Day {
    minutes_booked(jobs, outcomes.with_item_at(id, outcome), day)
      == minutes_booked(jobs, outcomes, day)
        - outcomes[id].minutes_on(jobs[id], day)
        + outcome.minutes_on(jobs[id], day)
  }
}
