// What the `sailings` command prints.
import server/scenarios { CommandResult }
import ../main { expect_run, expect_same_sailings_with }
import ../samples { autumn_lines }
import ./files { winter_above_summer }

test "the sailings are listed in order" with scenarios {
  stdout = """
    Mon 2027-10-11  07:00-09:00  Ferry out
    Mon 2027-10-11  16:00-18:00  Ferry back
    Tue 2027-10-26  10:00-12:00  Ferry out
    Wed 2027-10-27  13:00-15:00  Ferry back

    """

  file = "{autumn_lines}\nno-ferry 2027-10-12 to 2027-10-25\nno-ferry 2027-11-01 to 2027-11-30"
  expect_run("sailings in", file, CommandResult { stdout })
}

test "the seasons may be in any order" with scenarios {
  stdout = """
    Mon 2027-10-18  07:15-09:30  Ferry out
    Mon 2027-10-18  16:45-19:00  Ferry back
    Sun 2027-10-24  07:15-09:30  Ferry out
    Sun 2027-10-24  16:45-19:00  Ferry back
    Tue 2027-10-26  09:00-11:15  Ferry out
    Tue 2027-10-26  14:30-16:45  Ferry back

    """

  file = "{winter_above_summer(winter_starts: "2027-10-25")}\nno-ferry 2027-10-29\n"
  expect_run("sailings in", file, CommandResult { stdout })
}

test "the sailings are the same with start and done lines" with scenarios {
  expect_same_sailings_with("start 2027-10-26\njob A, 1h, 2027-10-11\ndone 2027-10-11")
}

test "the sailings are the same with not-on lines" with scenarios {
  expect_same_sailings_with("job A, 1h, 2027-10-11\nnot-on 2027-10-11 to 2027-11-07")
}
