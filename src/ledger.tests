// These compare the whole way from stored timers to charges with a model that goes second by
// second.
import time { TimeOfDay, YearMonth }
import ./billing/calendar { OfficeHours }
import ./billing/contracts { Contract, SharedWork }
import ./billing/stakes { Share }
import ./model { World }
import ./state { Client, Ticket, Timer }

const february = YearMonth { year: 2027, month: 2 }

// Ten minutes before midnight on Monday 2027-02-01. The office is open from 00:00 to 00:05.
const origin = 1_801_525_800
const horizon = 1_600

type Person = sam | tia
type Customer = acme | bolt
type Offset = Int where 0 <= it <= 1_200
type Length = Int where 0 <= it <= 400

table Job | acme_sites: Int | bolt_sites: Int | is_rush: Bool {
  a       | 1               | 0               | false
  b       | 0               | 1               | true
  c       | 2               | 5               | false
}

data Entry { person: Person, job: Job, start: Offset, length: Length }

fn Entry.timer(self) -> Timer {
  Timer {
    person: @person.name,
    ticket: @job.name,
    from: origin + @start,
    to: origin + @start + @length,
  }
}

fn state_with(timers: [Timer]) -> State {
  first_contract = Contract {
    retainer_minutes: 10,
    join_gap_minutes: 1,
    increment_minutes: 2,
    shared_work: :rounded,
    rush_percent: 120,
    after_hours_percent: 150,
    office_hours: OfficeHours {
      opens: TimeOfDay.from_ms_since_midnight(0),
      closes: TimeOfDay.from_ms_since_midnight(300_000),
    },
  }

  var state = State {}
  for each in Customer.all {
    state.clients.put(each.name, Client {
      name: each.name,
      account_manager: "",
      time_zone: "UTC",
      first_contract,
    })
  }

  for job in Job.all {
    var shares = List<Share>()
    if job.acme_sites > 0 { shares.push(Share { client: "acme", sites: job.acme_sites }) }
    if job.bolt_sites > 0 { shares.push(Share { client: "bolt", sites: job.bolt_sites }) }
    state.tickets.put(job.name, Ticket { title: job.name, shares, is_rush: job.is_rush })
  }

  for i, timer in timers { state.timers.put("{i}", timer) }
  state
}

fn lines_for(timers: [Timer], customer: Customer) -> List<Line> {
  lines(state_with(timers), customer.name, february, origin + horizon)
}

fn running(entries: [Entry], person: Person, at: Int) -> List<Job> {
  Job.all.filter(job => entries.any(entry => {
    entry.person == person and entry.job == job and entry.start <= at < entry.start + entry.length
  }))
}

data Block { end: Int, seconds: Int = 0, late_seconds: Int = 0 }

fn model_charges(entries: [Entry], customer: Customer, person: Person, job: Job) -> List<Int> {
  if (if customer is :acme { job.acme_sites } else { job.bolt_sites }) == 0 { return [] }
  var blocks = List<Block>()
  for at in 0..horizon {
    jobs = running(entries, person, at)
    if not jobs.has(job) { continue }
    if not blocks.any(block => at - block.end <= 60) { blocks.push(Block { end: at }) }
    edit block = blocks[blocks.size - 1]
    block.end = at + 1

    (card, sites) = ((origin + at) / jobs.size, job.acme_sites + job.bolt_sites)
    is_acmes = card * job.acme_sites % sites + job.acme_sites >= sites
    if jobs[(origin + at) % jobs.size] == job and is_acmes == (customer is :acme) {
      block.seconds += 1
      if not (600 <= at < 900) { block.late_seconds += 1 }
    }
  }

  blocks.map(block => {
    if block.seconds == 0 { return 0 }
    minutes = ((block.seconds + 30) / 60).round_up(2)
    late = minutes * block.late_seconds / block.seconds
    (late * 150 + (minutes - late) * (if job.is_rush { 120 } else { 100 })) / 100
  })
}

test "charges agree with the model" (entries: List<Entry>, customer: Customer, person: Person) {
  found = lines_for(entries.map(entry => entry.timer()), customer)
  for job in Job.all {
    theirs = found.filter(line => line.person == person.name and line.ticket == job.name)
    expect theirs.map(line => Int(line.charge.charged_minutes))
      == model_charges(entries, customer, person, job)
  }
}

test "the clients' statements add up to the time that a person worked" (
  entries: List<Entry>,
  person: Person,
) {
  found =
    Customer.all.flat_map(customer => lines_for(entries.map(entry => entry.timer()), customer))
  assigned =
    found.filter(line => line.person == person.name).sum(line => line.charge.worked_seconds)
  var worked = 0
  for at in 0..horizon {
    if not running(entries, person, at).is_empty() { worked += 1 }
  }

  expect assigned == worked
}

test "a restart changes nothing on anyone's statement" (
  others: List<Entry>,
  entry: Entry,
  after: Length,
) {
  (timers, whole) = (others.map(other => other.timer()), entry.timer())
  second = whole.from + after % (entry.length + 1)
  restarted = timers + [Timer { ..whole, to: second }, Timer { ..whole, from: second }]
  for customer in Customer.all {
    expect lines_for(restarted, customer) == lines_for(timers + [whole], customer)
  }
}

test "every figure agrees with the model, across months, time zones and contracts" (
  world: World,
  customer: model.Customer,
) {
  set_time_limit(120s)
  for month in [model.october, model.november] {
    expect lines(world.state(), customer.name, month, model.origin + world.now.at())
      == world.lines(customer, month)
  }
}

test "exact shared work has no increment and no minimum" {
  (job, seconds, shared_work, minimum_minutes, rounded) = each(
    (Job.c, 1_470, SharedWork.exact, 30, 7),
    (Job.a, 420, SharedWork.exact, 30, 30),
    (Job.c, 1_470, SharedWork.rounded, 0, 15),
  )

  timer = Timer { person: "sam", ticket: job.name, from: origin, to: origin + seconds }
  first_contract = Contract { retainer_minutes: 600, minimum_minutes, shared_work }
  var state = state_with([timer])
  state.clients.put("acme", Client { ..state.client("acme"), first_contract })

  [line] = lines(state, "acme", february, origin + horizon) else panic("that's one block")
  expect (line.charge.worked_seconds, line.charge.rounded_minutes) == (7 * 60, rounded)
}

type FewSeconds = Int where 1 <= it <= 200
data ShortJob { person: model.Person, job: model.Job, seconds: FewSeconds }

// A generated World seldom has several blocks on one shared ticket.
test "under `exact`, many short jobs agree with the model, and are neither free nor padded" (
  jobs: [ShortJob; 10],
  landmark: model.Landmark,
  contract: Contract,
) {
  entries = List.filled_by(jobs.size, i => {
    ShortJob { person, job, seconds } = jobs[i]
    start = model.Instant { landmark, offset: 300 * i - 1_800 }
    model.Entry { person, job, start, length: :short(seconds) }
  })

  terms = model.Terms {
    first: Contract { ..contract, shared_work: :exact, join_gap_minutes: 1 },
    amendment: none,
  }

  world = World { entries, terms: [terms, terms, terms], now: entries[0].start }
  for customer in model.Customer.all {
    for month in [model.october, model.november] {
      found = lines(world.state(), customer.name, month, model.origin)
      expect found == world.lines(customer, month)

      shared = found.filter(line => line.ticket == "d").map(line => line.charge)
      expect shared.sum(each => each.rounded_minutes * 60 - each.worked_seconds).abs() <= 30
    }
  }
}

test "each second worked is on one statement, though the clients' months end at different times" (
  world: World,
  person: model.Person,
) {
  set_time_limit(120s)
  found = model.Customer.all.flat_map(
    customer => [model.october, model.november].flat_map(month => {
      lines(world.state(), customer.name, month, model.origin + world.now.at())
    })
  )

  expect found.filter(line => line.person == person.name).sum(line => line.charge.worked_seconds)
    == world.ticks(person).size
}

test "a day-long timer counts, though only its last second is in the next day or month" {
  start = model.Instant { landmark: each(model.Landmark.all), offset: 1 }
  terms = model.Terms { first: Contract { retainer_minutes: 10 }, amendment: none }
  entry = model.Entry { person: :sam, job: :b, start, length: :a_day_less(0) }
  state = World { entries: [entry], terms: [terms, terms, terms], now: start }.state()
  found =
    [model.october, model.november].flat_map(month => lines(state, "bolt", month, model.origin))
  expect found.sum(line => line.charge.worked_seconds) == 86_400
}
