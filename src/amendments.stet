// An amendment fixes the terms that it names. Every other term follows the month before.
import json
import server/store
import ./billing/calendar { OfficeHours }
import ./billing/contracts { Contract }

// The fields of a Contract and of its OfficeHours.
pub type Term =
  | retainer_minutes
  | hard_cap_minutes
  | join_gap_minutes
  | increment_minutes
  | rounding
  | minimum_minutes
  | shared_work
  | rush_percent
  | after_hours_percent
  | days
  | opens
  | closes
  | holidays

// The terms that a month has named, once it accepts a request with this body.
pub fn named_so_far(earlier: [Term], body: json.Doc) -> List<Term> {
  Term.all.filter(term => earlier.has(term) or term.is_named_in(body.root()))
}

// A null names a term too.
fn Term.is_named_in(self, body: json.Node) -> Bool {
  is_of_office = self is :days | :opens | :closes | :holidays
  (if is_of_office { body.at("office_hours") } else { body }).get(@name) is not none
}

fn Term.is_same_in(self, a: Contract, b: Contract) -> Bool {
  match self {
    :retainer_minutes => a.retainer_minutes == b.retainer_minutes
    :hard_cap_minutes => a.hard_cap_minutes == b.hard_cap_minutes
    :join_gap_minutes => a.join_gap_minutes == b.join_gap_minutes
    :increment_minutes => a.increment_minutes == b.increment_minutes
    :rounding => a.rounding == b.rounding
    :minimum_minutes => a.minimum_minutes == b.minimum_minutes
    :shared_work => a.shared_work == b.shared_work
    :rush_percent => a.rush_percent == b.rush_percent
    :after_hours_percent => a.after_hours_percent == b.after_hours_percent
    :days => a.office_hours.days == b.office_hours.days
    :opens => a.office_hours.opens == b.office_hours.opens
    :closes => a.office_hours.closes == b.office_hours.closes
    :holidays => a.office_hours.holidays == b.office_hours.holidays
  }
}

// The whole contract from one month on, and the terms that requests for that month have named.
pub data Amendment { contract: Contract, named: List<Term> }

pub Amendment is store.Row {
  version = 2
  fn upgrade(take old: Contract) -> Amendment { of_every_term(old) }
}

pub fn of_every_term(take contract: Contract) -> Amendment {
  Amendment { contract, named: Term.all }
}

// Whether it has the earlier contract's value for each term that it doesn't name.
pub fn Amendment.follows(self, earlier: Contract) -> Bool {
  Term.all.all(term => @named.has(term) or term.is_same_in(@contract, earlier))
}

// Its contract once the month before has this one. Returns none if that wouldn't be valid.
pub fn Amendment.applied_to(self, earlier: Contract) -> Contract? {
  claim if result is some(amended) {
    every term: Term {
      term.is_same_in(amended, if @named.has(term) { @contract } else { earlier })
    }
  }

  retainer_minutes = @source(:retainer_minutes, earlier).retainer_minutes
  hard_cap_minutes = @source(:hard_cap_minutes, earlier).hard_cap_minutes
  if hard_cap_minutes is some(cap) and cap < retainer_minutes { return none }

  opens = @source(:opens, earlier).office_hours.opens
  closes = @source(:closes, earlier).office_hours.closes
  if opens.ms_since_midnight() >= closes.ms_since_midnight() { return none }

  Contract {
    retainer_minutes,
    hard_cap_minutes,
    join_gap_minutes: @source(:join_gap_minutes, earlier).join_gap_minutes,
    increment_minutes: @source(:increment_minutes, earlier).increment_minutes,
    rounding: @source(:rounding, earlier).rounding,
    minimum_minutes: @source(:minimum_minutes, earlier).minimum_minutes,
    shared_work: @source(:shared_work, earlier).shared_work,
    rush_percent: @source(:rush_percent, earlier).rush_percent,
    after_hours_percent: @source(:after_hours_percent, earlier).after_hours_percent,
    office_hours: OfficeHours {
      days: @source(:days, earlier).office_hours.days,
      opens,
      closes,
      holidays: @source(:holidays, earlier).office_hours.holidays,
    },
  }
}

fn Amendment.source(self, term: Term, earlier: Contract) -> read Contract {
  if @named.has(term) { @contract } else { earlier }
}
