// A generated agency, and a slow model of it that goes second by second. The model works from
// NOTES.md, with its own time zones and arithmetic, and calls none of src/billing.
//
// It covers Saturday 2027-10-30 to Monday 2027-11-01, so a month ends at a different moment for
// each client, and Berlin's clocks go back. Times are in seconds from the start of that, in UTC.
import time { Date, YearMonth }
import ./amendments
import ./billing/charges { Charge }
import ./billing/contracts { Contract, Rates }
import ./billing/stakes { Share }
import ./state { Client, Line, month_key, State, Ticket, Timer }

pub const origin = 1_824_854_400
const hour = 3_600
const day = 24 * hour
const horizon = 4 * day

pub type Person = sam | tia

pub table Customer | zone: Str {
  acme             | "Europe/Berlin"
  bolt             | "Asia/Kolkata"
  cora             | "America/New_York"
}

fn Customer.local_time(self, at: Int) -> Int {
  match self {
    :acme => at + if at < day + hour { 2 * hour } else { hour }
    :bolt => at + 5 * hour + 1_800
    :cora => at - 4 * hour
  }
}

pub const october = YearMonth { year: 2027, month: 10 }
pub const november = YearMonth { year: 2027, month: 11 }

pub fn month_of(local_time: Int) -> YearMonth {
  if local_time < 2 * day { october } else { november }
}

pub fn Customer.month_at(self, at: Int) -> YearMonth { month_of(@local_time(at)) }

// The sites are Acme's, Bolt's and Cora's.
pub table Job | sites: [Int; 3]   | is_rush: Bool {
  a           | [1, 0, 0]         | false
  b           | [0, 1, 0]         | true
  c           | [0, 2, 5]         | false
  d           | [700, 301, 1_000] | true
}

// The ticket's seconds are numbered from 1970. Acme's are picked out first, and then Bolt's.
fn Job.payer_of(self, card: Int) -> Customer {
  [acme, bolt, cora] = @sites
  all = acme + bolt + cora
  if card * acme % all + acme >= all { return :acme }
  rest = card - card * acme / all
  if rest * bolt % (bolt + cora) >= cora { :bolt } else { :cora }
}

pub table Landmark    | at: Int {
  kolkata_last_day    | day - 5 * hour - 1_800
  berlin_goes_back    | day + hour
  kolkata_month_ends  | 2 * day - 5 * hour - 1_800
  berlin_month_ends   | 2 * day - hour
  utc_month_ends      | 2 * day
  new_york_month_ends | 2 * day + 4 * hour
  berlin_office_opens | 2 * day + 8 * hour
}

type Offset = Int where -1_800 <= it <= 1_800
pub data Instant { landmark: Landmark, offset: Offset }

pub fn Instant.at(self) -> Int { @landmark.at + @offset }

type UpToAnHour = Int where 0 <= it <= hour
pub type Length = short(UpToAnHour) | a_day_less(UpToAnHour) | running
pub data Entry { person: Person, job: Job, start: Instant, length: Length }

fn Entry.end(self) -> Int? {
  match @length {
    :short(seconds) => @start.at() + seconds
    :a_day_less(seconds) => @start.at() + day - seconds
    :running => none
  }
}

pub fn Entry.timer(self) -> Timer {
  Timer {
    person: @person.name,
    ticket: @job.name,
    from: origin + @start.at(),
    to: if @end() is some(end) { origin + end } else { none },
  }
}

pub type Entries = List<Entry> where it.size <= 10

// Each client has a first contract, and may have an amendment from November.
pub data Terms { first: Contract, amendment: Contract? }

// `now` may be before a timer, as when the clock has been set back.
pub data World { entries: Entries, terms: [Terms; 3], now: Instant }

pub fn World.state(self) -> State {
  var state = State {}
  for customer in Customer.all {
    (name, terms) = (customer.name, @terms[Int(customer)])
    state.clients.put(name, Client {
      name,
      account_manager: "mia",
      time_zone: customer.zone,
      first_contract: terms.first,
    })

    if terms.amendment is some(contract) {
      state.amendments.put(month_key(name, november), amendments.of_every_term(contract))
    }
  }

  for job in Job.all {
    shares = Customer.all
      .filter(customer => job.sites[Int(customer)] > 0)
      .map(customer => Share { client: customer.name, sites: job.sites[Int(customer)] })
    state.tickets.put(job.name, Ticket { title: "Job {job}", shares, is_rush: job.is_rush })
  }

  for i, entry in @entries { state.timers.put("{i}", entry.timer()) }
  state
}

pub fn World.contract(self, customer: Customer, month: YearMonth) -> Contract {
  terms = @terms[Int(customer)]
  if month == november { terms.amendment else terms.first } else { terms.first }
}

// One second of a person's work: the tickets that were running, and who gets it.
pub data Tick { at: Int, is_running: [Bool; 4], job: Job, payer: Customer }

pub fn World.ticks(self, person: Person) -> List<Tick> {
  var running = List.filled(horizon, [false; 4]), first = horizon, last = 0
  for entry in @entries.filter(each => each.person == person) {
    (from, to) = (entry.start.at(), entry.end() else @now.at())
    for at in from..to { running[at][Int(entry.job)] = true }
    (first, last) = (min(first, from), max(last, to))
  }

  var ticks = List<Tick>()
  for at in first..last {
    jobs = Job.all.filter(job => running[at][Int(job)])
    if jobs.is_empty() { continue }
    job = jobs[(origin + at) % jobs.size]
    ticks.push(Tick {
      at,
      is_running: running[at],
      job,
      payer: job.payer_of((origin + at) / jobs.size),
    })
  }

  ticks
}

data Block {
  person: Person,
  job: Job,
  from: Int,
  to: Int,
  overlap: Int = 0,
  shared: Int = 0,
  worked: Int = 0,
  late: Int = 0,
}

pub fn World.lines(self, customer: Customer, month: YearMonth) -> List<Line> {
  contract = @contract(customer, month)
  var lines = List<Line>()
  for block in @blocks(customer, month) {
    Block { person, job, worked, .. } = block
    earlier = lines.filter(line => line.ticket == job.name).map(line => line.charge)
    minutes = if job.is_exact(contract) {
      (earlier.sum(each => each.worked_seconds) + worked + 30) / 60
        - earlier.sum(each => each.rounded_minutes)
    } else {
      job.rounded_minutes(worked, contract)
    }

    charge = block.charge(minutes, contract)
    lines.push(Line { ticket: job.name, title: "Job {job}", person: person.name, charge })
  }

  lines
}

// The most that these seconds in office hours would add to anyone's latest block on the job.
pub fn World.most_added(self, customer: Customer, month: YearMonth, job: Job, seconds: Int) -> Int {
  contract = @contract(customer, month)
  if seconds == 0 or job.is_exact(contract) { return 0 }
  blocks = @blocks(customer, month)
  var most = 0
  for person in Person.all {
    latest = blocks.last_where(block => block.job == job and block.person == person) else continue
    longer = Block { ..latest, worked: latest.worked + seconds }
    most = max(most, longer.charged_alone(contract) - latest.charged_alone(contract))
  }

  most
}

fn Block.charged_alone(self, contract: Contract) -> Int {
  @charge(@job.rounded_minutes(@worked, contract), contract).charged_minutes
}

fn World.blocks(self, customer: Customer, month: YearMonth) -> List<Block> {
  var blocks = List<Block>()
  for person in Person.all {
    ticks = @ticks(person).filter(tick => customer.month_at(tick.at) == month)
    for job in Job.all.filter(each => each.sites[Int(customer)] > 0) {
      blocks.append(blocks_of(ticks, person, job, customer, @contract(customer, month)))
    }
  }

  blocks.sorted_by(block => (block.from, Int(block.job), Int(block.person)))
}

fn blocks_of(
  ticks: [Tick],
  person: Person,
  job: Job,
  customer: Customer,
  contract: Contract,
) -> List<Block> {
  var blocks = List<Block>()
  for tick in ticks {
    if not tick.is_running[Int(job)] { continue }
    is_joined = blocks.last() is some(last) and tick.at - last.to <= contract.join_gap_minutes * 60
    if not is_joined {
      blocks.push(Block { person, job, from: tick.at, to: tick.at })
    }

    edit block = blocks[blocks.size - 1]
    block.to = tick.at + 1
    if tick.job != job {
      block.overlap += 1
    } else if tick.payer != customer {
      block.shared += 1
    } else {
      block.worked += 1
      if not is_office_time(contract, customer.local_time(tick.at)) { block.late += 1 }
    }
  }

  blocks
}

const dates =
  Date { year: 2027, month: 10, day: 30 }.through(Date { year: 2027, month: 11, day: 2 })

fn is_office_time(contract: Contract, local_time: Int) -> Bool {
  office = contract.office_hours
  office.opens.ms_since_midnight() / 1_000
      <= local_time % day
      < office.closes.ms_since_midnight() / 1_000
    and office.days.any(weekday => Int(weekday) == (5 + local_time / day) % 7)
    and not office.holidays.has(dates[local_time / day])
}

fn Job.is_exact(self, contract: Contract) -> Bool {
  @sites.count(sites => sites > 0) > 1 and contract.shared_work is :exact
}

pub fn Job.rounded_minutes(self, seconds: Int, contract: Contract) -> Int {
  (minutes, step) = ((seconds + 30) / 60, contract.increment_minutes)
  if minutes == 0 or @is_exact(contract) { return minutes }
  (down, up) = (minutes - minutes % step, minutes.round_up(step))
  max(contract.minimum_minutes, match contract.rounding {
    :up => up
    :down => down
    :nearest => if up - minutes <= minutes - down { up } else { down }
  })
}

pub fn Job.percent(self, contract: Contract) -> Int {
  if @is_rush { contract.rush_percent } else { 100 }
}

fn Block.charge(self, minutes: Int, contract: Contract) -> Charge {
  late = if @worked == 0 { 0 } else { minutes * @late / @worked }
  (office, after_hours) =
    (@job.percent(contract), max(@job.percent(contract), contract.after_hours_percent))
  Charge {
    from: Moment.from_seconds(origin + @from),
    to: Moment.from_seconds(origin + @to),
    timer_seconds: @overlap + @shared + @worked,
    overlap_seconds: @overlap,
    shared_seconds: @shared,
    worked_seconds: @worked,
    after_hours_seconds: @late,
    rounded_minutes: minutes,
    after_hours_minutes: late,
    percent: Rates { office, after_hours },
    charged_minutes: ((minutes - late) * office + late * after_hours) / 100,
  }
}
