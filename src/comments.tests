test "a comment that begins with the keyword only needs a comma" {
  mark = each("#", "## \t", "#\u{a0}", "#\u{200b}")
  space = each(" ", "\u{a0}")
  expect counts_as("{mark}job{space}B, an hour", "job")
}

test "any other needs the whole word, and later a comma and a digit" {
  (comment, counts) = each(
    ("# a big job,40 head", true),
    ("# a big JOB at Glebe, top field, \u{a0}40 head", true),
    ("# a big job, so phone first", false),
    ("# Job B, an hour", false),
    ("# a big job, about 40 head", false),
    ("# a big job of 40 head", false),
    ("# Glebe, 40 head is a big job", false),
    ("# two jobs last year, 40 head", false),
    ("# oddjob, 40 head", false),
    ("# job2, 40 head", false),
    ("# \u{e9}job e\u{301}job, 40 head", false),
    ("# a big job,", false),
    ("#", false),
  )

  expect counts_as(comment, "job") == counts
}

expect ["season", "job", "then"].all(word => counts_as("# next season, then: job B, 1h", word))
