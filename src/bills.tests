// Compares the server with a slow model of write-offs and credit, which marks each minute. Unlike
// the server, it saves a closed month's marks and edits them, and dates each credit as it's given.
import server/scenarios { Reply }
import ./agency { add_timer, is_conflict, minutes_in, statement_path, utc }
import ./october { Acme, with_october }

table Period | text: Str {
  september  | "2026-09"
  october    | "2026-10"
  november   | "2026-11"
  december   | "2026-12"
}

type Job = bug | shop
type Mark = written_off | included | overage | held

data Minute { line: Int, job: Job, mark: Mark }
data Block { job: Job, minutes: Int, timer: Text }
data Given { job: Job, minutes: Int, id: Text, stands: Bool = true }
data Closed { minutes: List<Minute>, available: Int, used: Int }

data Book {
  blocks: List<Block> = [],
  given: List<Given> = [],
  limit: Int = 900,
  new_credit: Int = 0,  // what's first available in this month
  closed: Closed? = none,
}

// Writes off up to `count` of the job's held minutes, last first, and returns how many it couldn't.
fn strike(edit minutes: List<Minute>, job: Job, count: Int) -> Int {
  var left = count
  for i in reverse 0..minutes.size {
    if left > 0 and minutes[i].job == job and minutes[i].mark is :held {
      minutes[i].mark = :written_off
      left -= 1
    }
  }

  left
}

fn release(edit minutes: List<Minute>, limit: Int) {
  var billed = marked(minutes, :included) + marked(minutes, :overage)
  for edit minute in minutes {
    if billed < limit and minute.mark is :held {
      minute.mark = if billed < 600 { :included } else { :overage }
      billed += 1
    }
  }
}

fn marked(minutes: [Minute], mark: Mark) -> Int { minutes.count(minute => minute.mark == mark) }

fn Book.minutes(self) -> List<Minute> {
  if @closed is some(closed) { return closed.minutes }
  var minutes = List<Minute>()
  for line, block in @blocks {
    minutes.grow_by(block.minutes, Minute { line, job: block.job, mark: :held })
  }

  for each in @given.filter(one => one.stands) { _ = strike(edit minutes, each.job, each.minutes) }
  release(edit minutes, @limit)
  minutes
}

// There's a book for each Period, and a last one for January.
data Model { books: List<Book> }

// The credit that's available in a month, and how much of it is used.
fn Model.credit(self, month: Int) -> (Int, Int) {
  book = @books[month]
  if book.closed is some(closed) { return (closed.available, closed.used) }
  (had, used) = if month == 0 { (0, 0) } else { @credit(month - 1) }
  available = had - used + book.new_credit
  (available, min(available, marked(book.minutes(), :overage)))
}

type Hours = Int where 1 <= it <= 23
type Amount = Int where 1 <= it <= 500

type Action =
  | work(Job, Hours)
  | undo_work
  | write_off(Job, Amount)
  | withdraw(u8)
  | consent(Amount)
  | close

data Step { period: Period, action: Action }
type Steps = List<Step> where it.size <= 12

fn ticket_of(acme: Acme, job: Job) -> Text {
  if job is :bug { acme.bug } else { acme.shop }
}

fn Model.play(edit self, acme: Acme, step: Step) {
  month = step.period.text
  edit book = @books[Int(step.period)]
  is_open = book.closed is none
  match step.action {
    :work(job, hours) => if is_open {
      day = "{month}-{(book.blocks.size + 5).zero_pad(2)}"
      timer = add_timer(acme.sam, ticket_of(acme, job), utc("{day}T00:00"), 1h * hours)
      book.blocks.push(Block { job, minutes: hours * 60, timer })
    }
    :undo_work => if is_open and book.blocks.pop() is some(block) {
      expect acme.sam.delete("/timers/{block.timer}").status() == 204
    }
    :withdraw(choice) => if not book.given.is_empty() {
      at = Int(choice) % book.given.size
      reply = acme.mia.delete("{statement_path(acme.id, month)}/write-offs/{book.given[at].id}")
      expect if is_open { reply.status() == 204 } else { is_conflict(reply, "month_closed") }
      if is_open { book.given[at].stands = false }
    }
    :consent(more) => {
      book.limit += more
      acme.consent(month, book.limit)
      if edit book.closed is some(closed) { release(edit closed.minutes, book.limit) }
    }
    :write_off(job, minutes) => @write_off(acme, step.period, job, minutes)
    :close => @close(acme, step.period)
  }
}

fn Model.write_off(edit self, acme: Acme, period: Period, job: Job, minutes: Int) {
  reply = acme.write_off(period.text, ticket_of(acme, job), minutes)
  edit book = @books[Int(period)]
  standing = book.given.filter(each => each.stands and each.job == job).sum(each => each.minutes)
  if standing + minutes > book.minutes().count(minute => minute.job == job) {
    expect is_conflict(reply, "more_than_charged")
    return
  }

  book.given.push(Given { job, minutes, id: reply.text_at("id") })
  var credited = 0
  if edit book.closed is some(closed) { credited = strike(edit closed.minutes, job, minutes) }
  expect reply.int_at("credited_minutes") == credited
  if @books.find_last_where(each => each.closed is not none) is some(latest) {
    @books[latest + 1].new_credit += credited
  }
}

fn Model.close(edit self, acme: Acme, period: Period) {
  (reply, month) = (acme.close(period.text), Int(period))
  first = @books[..month].find_where(book => book.new_credit > 0) else month
  if @books[first..month].any(book => book.closed is none) {
    expect is_conflict(reply, "earlier_month_open")
    return
  }

  expect reply.status() == 204
  (available, used) = @credit(month)
  @books[month].closed = Closed { minutes: @books[month].minutes(), available, used }
}

// Checks each Period's statement, and returns them.
fn Model.compare(self, acme: Acme) -> List<Reply> {
  replies = Period.all.map(period => acme.statement(period.text))
  for month, reply in replies {
    (minutes, (available, used)) = (@books[month].minutes(), @credit(month))
    expect minutes_in(reply, "charged credit_available credit_used due")
      == [minutes.size, available, used, marked(minutes, :overage) - used]
    for mark in Mark.all {
      expect reply.int_at("{mark.name}_minutes") == marked(minutes, mark)
      for line in 0..@books[month].blocks.size {
        expect reply.int_at("lines.{line}.{mark.name}_minutes")
          == minutes.count(minute => minute.line == line and minute.mark == mark)
      }
    }
  }

  // Each minute of credit is either used once or still available.
  unused =
    @books.sum(book => book.new_credit) - replies.sum(each => each.int_at("credit_used_minutes"))
  expect acme.minutes("2031-03", "credit_available") == [unused]
  replies
}

fn check_harmless(before: Reply, after: Reply) {
  (was, now) = (minutes_in(before, "charged billed due"), minutes_in(after, "charged billed due"))
  expect now[0] == was[0] and now[1] <= was[1] and now[2] <= was[2]
  if before.contains("closed_at") { expect now == was }
}

// Without these in the middle, few runs would have both credit and a use for it.
const toward_credit: List<Step> = [
  Step { period: :november, action: :work(:shop, 11) },
  Step { period: :december, action: :work(:bug, 16) },
  Step { period: :october, action: :close },
  Step { period: :october, action: :write_off(:bug, 100) },
]

test "any run of work, write-offs, consents and closings agrees with the model" (
  first: Steps,
  last: Steps,
) with scenarios {
  set_time_limit(120s)
  with_october(acme => {
    var model = Model { books: List.filled(Period.all.size + 1, Book {}) }
    model.books[Int(Period.october)].blocks = [
      Block { job: :bug, minutes: 120, timer: acme.timers[0] },
      Block { job: :bug, minutes: 60, timer: acme.timers[1] },
      Block { job: :shop, minutes: 840, timer: acme.timers[2] },
    ]

    var before = model.compare(acme)
    for step in first + toward_credit + last {
      model.play(acme, step)
      after = model.compare(acme)
      if step.action is :write_off(_, _) {
        for i, reply in after { check_harmless(before[i], reply) }
      }

      before = after
    }
  })
}
