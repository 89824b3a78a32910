// Chooses the day of each visit. It tries to book the most jobs, then to make the fewest crossings,
// and then to spend the fewest nights. It doesn't always find the best plan.
import ./booking { Booking }
import ./dates { Day, Period }
import ./diary { Diary }
import ./draft { Reason }
import ./request { Job, Request }
import ./shore { Shore }

pub type Outcome = booked(Booking) | listed(Reason)

// `outcomes` has one for each job.
pub data Schedule { stays: List<Period>, outcomes: List<Outcome> }

type Search { jobs: [Job], diary: Diary, outcomes: List<Outcome> }

pub fn find(asked: Request, shore: Shore) -> Schedule {
  var diary = Diary.new(shore)
  outcomes = asked.jobs.map(job => {
    Outcome.listed(booking.obstacle(edit diary, asked.vet, job) else Reason.crowded_out)
  })

  var search = Search { jobs: asked.jobs, diary, outcomes }
  search.book_waiting()
  Schedule { stays: search.diary.stays, outcomes: search.outcomes }
}

// Returns the jobs that aren't booked, but could be if they had the diary to themselves.
fn Search.waiting(self) -> List<Size> {
  var ids = List<Size>()
  for id, outcome in @outcomes {
    if outcome is :listed(:crowded_out) { ids.push(id) }
  }

  ids
}

// Takes the windows that open last first, and books each job as early as it can. That's the day
// that the most of the remaining windows share.
fn Search.book_waiting(edit self) {
  for id in @waiting().sorted_by(id => -@jobs[id].window.first) {
    @book(id, booking.due_days(@diary, @jobs[id]))
    @diary.keep_changes()
  }
}

fn Search.book(edit self, id: Size, days: [Day]) {
  if booking.book(edit @diary, @jobs[id], days) is some(made) { @outcomes[id] = :booked(made) }
}
