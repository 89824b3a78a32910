// Decides whether a line of the vet's file belongs to the season or the job above it. A line that's
// out of place might be meant for one that was deleted or commented out, so it's refused, and never
// given to an earlier one.
import ./comments
import ./fields { BadFile, BadLine, Keyword }

// Where the next line will stand.
pub type Place {
  below: Below = :no_job,
  first_not_on: Int? = none,          // the number of the latest job's first not-on line
  commented_out: List<Heading> = [],  // those whose lines would be here
}

// A line that others belong to.
table Heading | keyword: Keyword | noun: Str {
  season      | :season          | "season"
  job         | :job             | "job"
  follow_up   | :then            | "follow-up"
}

// Which of a job's lines is directly above, apart from any not-on lines. An `owed_follow_up` is one
// whose first visit is done.
type Below = no_job | job | first_done | follow_up | owed_follow_up | follow_up_done

// Each refusal has its message.
type Verdict = accepted(Below) | refused(Str)

const follow_up_rule = "a follow-up has to be directly below its job, which can have just one"
const done_rule = "a done line has to be directly below its job or its follow-up"

const not_on_rule =
  "a not-on line has to be directly below the last of its job's job, then and done lines"

const first_not_done = "this follow-up can't be done, since its job's first visit isn't"

// A job's lines are `job`, `done`, `then` and `done`, in that order, though some may be left out.
table judge(keyword: Keyword, below: Below) -> Verdict {
  :job    | _               => :accepted(:job)
  :then   | :job            => :accepted(:follow_up)
  :then   | :first_done     => :accepted(:owed_follow_up)
  :then   | _               => :refused(follow_up_rule)
  :done   | :job            => :accepted(:first_done)
  :done   | :owed_follow_up => :accepted(:follow_up_done)
  :done   | :follow_up      => :refused(first_not_done)
  :done   | :no_job         => :refused(done_rule)
  :done   | _               => :refused("there's already a done line for this visit")
  :not_on | :no_job         => :refused(not_on_rule)
  :not_on | _               => :accepted(below)
  _       | _               => :accepted(:no_job)
}

// The top of the file.
pub fn Place.new() -> Place { Place {} }

pub fn Place.pass_comment(edit self, comment: Str) {
  for heading in Heading.all {
    if comments.counts_as(comment, heading.keyword.word) { @commented_out.push_unique(heading) }
  }
}

// Fails unless a line with this keyword may stand here.
pub fn Place.pass_line(edit self, number: Int, keyword: Keyword) {
  match keyword {
    :out | :back => @refuse_if_commented_out("sailing", [:season])
    :then => @refuse_if_commented_out("follow-up", [:job])
    :done => @refuse_if_commented_out("done line", [:job, :follow_up])
    :not_on => @refuse_if_commented_out("not-on line", [:job])
    else => {}
  }

  match judge(keyword, @below) {
    :accepted(below) => @below = below
    :refused(message) => fail BadLine { message }
  }

  @keep_not_on_last(number, keyword)

  // A season or a job that's commented out lasts until the next, and a follow-up for just one line.
  @commented_out.retain(heading => heading.keyword != keyword and heading is not :follow_up)
}

fn Place.refuse_if_commented_out(self, what: Str, owners: [Heading]) {
  owner = owners.first_where(heading => @commented_out.has(heading)) else return
  fail BadLine { message: "this {what} is below a {owner.noun} that's commented out" }
}

// A not-on line is only found to be too early when its job turns out to have another line.
fn Place.keep_not_on_last(edit self, number: Int, keyword: Keyword) {
  match keyword {
    :job => @first_not_on = none
    :not_on => @first_not_on = @first_not_on else number
    :then | :done => if @first_not_on is some(line) {
      fail BadFile { line, message: "{not_on_rule}, but it's above line {number}" }
    }
    else => {}
  }
}
