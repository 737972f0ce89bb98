// The stored data, and the ways to look it up.
part state_rules

import json { Json }
import time { Date }
import tzdata
import zone { Zone }
import server/saved_state { Tx }
import server/store
import ./access { Role }
import ./amendments { Amendment }
import ./billing/calendar { Month }
import ./billing/charges { Charge }
import ./billing/contracts { Contract, Minutes }
import ./billing/spans { Second, Span }
import ./billing/stakes { Share, Stake }
import ./corrections
import ./credit

pub type Name = Text where not it.is_blank() and it.size <= 200, "must be 1 to 200 bytes"

pub type ZoneName = Text
  where tzdata.load(it) is not none, "must be a time zone, such as Europe/Berlin"

pub data Client { name: Name, account_manager: Text, time_zone: Text, first_contract: Contract }

pub fn Client.zone(self) -> Zone {
  tzdata.load(@time_zone) else panic("it came in as a ZoneName")
}

pub fn Client.has_begun(self, date: Date, now: Moment) -> Bool { @zone().start_of_day(date) <= now }

// Someone who speaks for a client. The key is the client's id and the person's.
pub data Contact { added_by: Text }

pub data ContactIndexes { person: store.Index<Text> }

pub ContactIndexes is store.Indexes<(Text, Text), Contact> {
  fn add_keys(edit self, key: (Text, Text), _contact: Contact) { @person.add(key.1) }
}

pub type Shares = List<Share>
  where 1 <= it.size <= 200 and Set.of(it.map(share => share.client)).size == it.size,
    "must name 1 to 200 clients, each once"

pub data Ticket {
  title: Name,
  shares: Shares,
  is_rush: Bool = false,
  estimate_minutes: Minutes = 0,  // for the whole job, before rounding and rates
  is_done: Bool = false,
}

pub Ticket is Json

pub fn Ticket.is_priced_like(self, other: Ticket) -> Bool {
  @shares == other.shares and @is_rush == other.is_rush
}

pub fn Ticket.stake_of(self, client: Str) -> Stake {
  stakes.find(@shares, client) else panic("it isn't this client's ticket")
}

pub data TicketIndexes { client: store.Index<Text> }

pub TicketIndexes is store.Indexes<Text, Ticket> {
  fn add_keys(edit self, _id: Text, ticket: Ticket) {
    claim every id: Text {
      @client.has(id) == ((old @client).has(id) or ticket.shares.any(share => share.client == id))
    }

    for share in ticket.shares { @client.add(share.client) }
  }
}

// A timer that's any longer was forgotten, and isn't a record of work.
pub const longest_timer = spans.day_seconds

// A restart within this many seconds of a stop counts as immediate.
pub const restart_grace = 60

pub data Timer {
  person: Text,
  ticket: Text,
  from: Second,
  to: Second?,                // none while it runs
  was_stopped: Bool = false,  // whether `to` came from a stop, and wasn't written by hand
} where from <= (to else from) <= from + longest_timer

// The time that it has run so far, which is none at all if the clock was set back past its start.
pub fn Timer.span(self, now: Second) -> Span { Span { from: @from, to: @to else max(now, @from) } }

// The first two are in order of the timers' starts, and `running` is by person.
pub data TimerIndexes {
  person: store.Index<(Text, Int)>,
  ticket: store.Index<(Text, Int)>,
  running: store.Index<Text>,
}

pub TimerIndexes is store.Indexes<Text, Timer> {
  fn add_keys(edit self, _id: Text, timer: Timer) {
    @person.add((timer.person, timer.from))
    @ticket.add((timer.ticket, timer.from))
    if timer.to is none { @running.add(timer.person) }
  }
}

// One block of one person's work, as a client is charged for it.
pub data Line { ticket: Text, title: Text, person: Text, charge: Charge }

// A contact's agreement to be billed up to this total for a month, despite the hard cap.
pub data Consent {
  up_to_minutes: Minutes,
  given_by: Text,
  given_at: Moment,
  vouched_by: Text? = none,  // the manager who had added that contact, unless an old build saved it
  earlier: EarlierConsents = [],  // those that it replaced, from the first on
}

pub Consent is Json

pub data PastConsent { up_to_minutes: Minutes, given_by: Text, given_at: Moment, vouched_by: Text? }

// The whole list is written again with each consent, so it needs a limit.
pub type EarlierConsents = List<PastConsent> where it.size < 1_000

// All of the month's consents, up to and including this one.
pub fn Consent.history(self) -> List<PastConsent> {
  claim result.size == @earlier.size + 1 and result[..@earlier.size] == @earlier
  claim result.last() is some(last)
    and (last.up_to_minutes, last.given_by, last.given_at, last.vouched_by)
      == (@up_to_minutes, @given_by, @given_at, @vouched_by)

  Consent { up_to_minutes, given_by, given_at, vouched_by, earlier } = self
  earlier + [PastConsent { up_to_minutes, given_by, given_at, vouched_by }]
}

pub type WriteOffMinutes = Int where 1 <= it <= 10_000_000

// A manager's word that a client needn't pay for some of a ticket's charged minutes in one month.
pub data WriteOff {
  id: Text,
  ticket: Text,
  minutes: WriteOffMinutes,
  reason: Name,
  given_by: Text,
  given_at: Moment,
  credited_minutes: Minutes,  // the part that a closed month had already billed
  withdrawn_by: Text? = none,
  withdrawn_at: Moment? = none,
} where credited_minutes <= minutes

pub WriteOff is Json

pub fn WriteOff.stands(self) -> Bool { @withdrawn_at is none }

// One month's, oldest first.
pub type WriteOffs = List<WriteOff> where it.size <= 1_000

// The minutes of credit that a month had, and how many of them paid for its overage.
pub data CreditUse { available: Size = 0, used: Size = 0 } where used <= available

// A manager's word that a client's month, which is `span`, is final.
pub data Closing {
  span: Span,
  closed_by: Text,
  closed_at: Moment,
  credit: CreditUse = CreditUse {},
}

pub data ClosingIndexes { end: store.Index<(Text, Int)> }

pub ClosingIndexes is store.Indexes<MonthKey, Closing> {
  fn add_keys(edit self, key: MonthKey, closing: Closing) { @end.add((key.0, closing.span.to)) }
}

// A client's id, and the first day of a month.
pub type MonthKey = (Text, Date)

pub fn month_key(client: Str, month: Month) -> MonthKey {
  // Other claims look rows up by this too, so they wouldn't notice a slip here.
  claim result.0 == client and result.1 == month.first_day()

  (client, month.first_day())
}

pub data State {
  clients: store.Table<Text, Client> = store.Table(),
  amendments: store.Table<MonthKey, Amendment> = store.Table(),
  contacts: store.Table<(Text, Text), Contact, store.InMemory, ContactIndexes> = store.Table(),
  tickets: store.Table<Text, Ticket, store.InMemory, TicketIndexes> = store.Table(),
  timers: store.Table<Text, Timer, store.InMemory, TimerIndexes> = store.Table(),
  consents: store.Table<MonthKey, Consent> = store.Table(),
  write_offs: store.Table<MonthKey, WriteOffs> = store.Table(),
  closings: store.Table<MonthKey, Closing, store.InMemory, ClosingIndexes> = store.Table(),

  // These are saved so that not even a later release, or new time zone data, reprices a month.
  // Each client has their own line for a shared block, so they would soon fill memory.
  closed_lines: store.Table<MonthKey, List<Line>, store.OnDisk> = store.Table(),
}

pub State is store.Tables

pub const database = saved_state.Database<State>.new()

// Returns each of the person's timers that ran at any time in from..=to, each that's still running,
// and maybe some others.
pub fn State.timers_near(self, person: Str, from: Int, to: Int) -> List<Timer> {
  claim every timer in result { timer.person == person and @has_timer(timer) }
  claim every id: Text {
    if @timers.row(id) is some(timer)
        and timer.person == person
        and if timer.to is some(end) { timer.from <= to and from <= end } {
      result.has(timer)
    }
  }

  started = @timers
    .all_by(it => it.person)
    .from((person, from - longest_timer))
    .before((person, to + 1))
    .values()
  running = @timers.all_with_key(it => it.running, person).values()
  prove every timer in running { timer.person == person and @has_timer(timer) }
  prove every timer in started { @has_timer(timer) }
  prove every id: Text {
    if @timers.row(id) is some(timer) and timer.person == person and timer.to is none {
      running.has(timer)
    }
  }

  prove every id: Text {
    if @timers.row(id) is some(timer)
        and timer.person == person
        and from - longest_timer <= timer.from <= to {
      started.has(timer)
    }
  }

  prove every timer in started { timer.person == person }
  started.filter(timer => timer.to is not none) + running
}

// Returns each of the ticket's stopped timers that ran in the window, and maybe some others.
pub fn State.stopped_timers_near(self, ticket: Str, window: Span) -> List<Timer> {
  claim every id: Text {
    if @timers.row(id) is some(timer)
        and timer.ticket == ticket
        and timer.to is some(end)
        and timer.from < window.to
        and window.from < end {
      result.has(timer)
    }
  }

  started = @timers
    .all_by(it => it.ticket)
    .from((ticket, window.from - longest_timer))
    .before((ticket, window.to))
  started.values().filter(timer => timer.to is not none)
}

pub fn State.running_timers(self) -> List<Timer> {
  claim every id: Text {
    if @timers.row(id) is some(timer) and timer.to is none { result.has(timer) }
  }

  @timers.all_by(it => it.running).values()
}

pub spec fn State.has_timer(self, timer: Timer) -> Bool {
  any id: Text { @timers.row(id) == timer }
}

pub spec fn State.has_every_timers_ticket(self) -> Bool {
  every id: Text {
    if @timers.row(id) is some(timer) { @tickets.row(timer.ticket) is not none }
  }
}

pub fn State.ticket(self, id: Str) -> Ticket {
  @tickets.get(id) else panic("no ticket is ever removed")
}

pub fn State.client(self, id: Str) -> Client {
  @clients.get(id) else panic("no client is ever removed")
}

// These two go by the client's time zone. Other claims call them, and wouldn't notice a slip here.
pub fn State.span_of(self, client: Str, month: Month) -> Span {
  claim result == calendar.span_of(@client(client).zone(), month)

  calendar.span_of(@client(client).zone(), month)
}

pub fn State.month_at(self, client: Str, now: Moment) -> Month {
  claim result == calendar.month_at(@client(client).zone(), now)

  calendar.month_at(@client(client).zone(), now)
}

pub spec fn State.is_ticket_of(self, client: Str, id: Str) -> Bool {
  @tickets.row(id) is some(ticket) and ticket.shares.any(share => share.client == client)
}

pub fn State.tickets_of(self, client: Str) -> List<Text> {
  claim every id: Text { result.has(id) == @is_ticket_of(client, id) }
  claim result.all_distinct(id => id)

  @tickets.all_with_key(it => it.client, client).keys()
}

pub fn State.contract(self, client: Str, month: Month) -> Contract {
  claim @is_contract_for(client, month, result)

  // The dates are compared here, since a proof doesn't know what order a table keeps them in.
  amended = @amendments.all().under(client).to_list()
  prove every (key, _) in amended { key.0 == client }
  prove every day: Date {
    if @amendments.row((client, day)) is not none {
      any each in amended { each.0 == (client, day) }
    }
  }

  begun = amended.filter(((key, _)) => key.1 <= month.first_day())
  latest = begun.max_by(((key, _)) => key.1) else return @client(client).first_contract
  prove @amendments.row((client, latest.0.1)) == latest.1 and latest.0.1 <= month.first_day()
  latest.1.contract
}

// A month gets the client's latest amendment that isn't from a later month, or else their first
// contract.
pub spec fn State.is_contract_for(self, client: Str, month: Month, contract: Contract) -> Bool {
  begins = month.first_day()
  if every day: Date { day > begins or @amendments.row((client, day)) is none } {
    return @clients.row(client)?.first_contract == contract
  }

  any from: Date {
    from <= begins and @amendments.row((client, from))?.contract == contract and every day: Date {
      if from < day <= begins { @amendments.row((client, day)) is none }
    }
  }
}

// Whether both have the same contracts, consents and closed months for this client.
pub spec fn State.has_same_account(self, other: State, client: Str) -> Bool {
  @clients.row(client) == other.clients.row(client) and every day: Date {
    @amendments.row((client, day)) == other.amendments.row((client, day))
      and @consents.row((client, day)) == other.consents.row((client, day))
      and @closings.row((client, day)) == other.closings.row((client, day))
      and @closed_lines.row((client, day)) == other.closed_lines.row((client, day))
  }
}

pub spec fn State.has_same_write_offs(self, other: State, client: Str) -> Bool {
  every day: Date {
    @write_offs.row((client, day)) == other.write_offs.row((client, day))
  }
}

// Whether each of the client's months has the earlier State's write-offs, and maybe more.
pub spec fn State.keeps_write_offs_of(self, earlier: State, client: Str) -> Bool {
  every day: Date {
    if earlier.write_offs.row((client, day)) is some(was) {
      @write_offs.row((client, day)) is some(all) and was.is_prefix_of(all)
    }
  }
}

pub proof fn contracts_agree(a: State, b: State, client: Str, month: Month) {
  require a.has_same_account(b, client)
  require a.contract(client, month) returns _, b.contract(client, month) returns _
  claim a.contract(client, month) == b.contract(client, month)
}

pub fn State.consented(self, client: Str, month: Month) -> Minutes {
  @consents.get(month_key(client, month))?.up_to_minutes else 0
}

pub fn State.write_offs_in(self, client: Str, month: Month) -> List<WriteOff> {
  @write_offs.get(month_key(client, month)) else []
}

pub fn State.has_timers(self, ticket: Str) -> Bool {
  @timers.all_by(it => it.ticket).under(ticket).count() > 0
}

pub fn State.touches_closed_month(self, timer: Timer) -> Bool {
  @touches(timer, (client, span) => @is_closed_during(client, span))
}

pub fn State.touches_month(self, timer: Timer, client: Str, month: Span) -> Bool {
  @touches(timer, (id, span) => id == client and span.overlap(month) is not none)
}

// Whether the timer has a part in any client's time that `matters`, by its own ticket or one that
// it overlaps. A running one is taken to run forever, since it would grow into a month that the
// clock has been set back past.
fn State.touches(self, timer: Timer, matters: fn(Str, Span) -> Bool) -> Bool {
  span = timer.span(spans.last_second)
  (@timers_near(timer.person, span.from, span.to) + [timer]).any(other => {
    both = other.span(spans.last_second).overlap(span) else return false
    @ticket(other.ticket).shares.any(share => matters(share.client, both))
  })
}

fn State.is_closed_during(self, client: Str, span: Span) -> Bool {
  next_to_end = @closings.all_by(it => it.end).under(client).after((client, span.from)).limit(1)
  next_to_end.values().any(closing => closing.span.from < span.to)
}
