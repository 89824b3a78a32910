import ./draft { Unplaced }
import ./reader
import ./samples { autumn_lines }

test "only a sound draft becomes a plan" {
  asked =
    reader.read_request("{autumn_lines}\nwork mon, 08:00 to 18:00\nnights 0\njob A, 1h, 2028-01-01")
  listed = Draft { stays: [], unplaced: [Unplaced { job: 0, reason: :outside_timetable }] }
  expect Plan.checked(asked, listed) is some(plan) and plan.draft == listed
  expect Plan.checked(asked, Draft { stays: [], unplaced: [] }) is none
}
