// Joins a person's scraps of work on one ticket into blocks, and prices each block for a client.
import json { Json }
import ./contracts { Contract, nearest_minute, Rates, rounded_to_minute }
import ./sharing { client_seconds, Scrap }
import ./spans { Span }
import ./stakes { Hand, Share, Stake }

// Each step from one block's raw time to its charge.
pub data Charge {
  from: Moment,
  to: Moment,
  timer_seconds: Size,        // how long the ticket had a timer running, without the gaps
  overlap_seconds: Size,      // the part of that which went to other tickets
  shared_seconds: Size,       // the part which went to other clients of this ticket
  worked_seconds: Size,       // the rest, which is this client's
  after_hours_seconds: Size,  // how much of the rest was outside office hours
  rounded_minutes: Size,
  after_hours_minutes: Size,  // the same fraction of the rounded minutes
  percent: Rates,
  charged_minutes: Size,
}

pub Charge is Json

// What one client pays for one ticket in one month.
pub data Tariff { contract: read Contract, office: [Span], hand: Hand, is_rush: Bool }

// `scraps` are one person's, in order of time. The blocks have no minutes until they're rounded,
// since that may depend on other people's blocks.
pub fn Tariff.unrounded_blocks(self, scraps: [Scrap]) -> List<Charge> {
  // Joining neither loses a second nor charges for a gap.
  claim result.sum(charge => charge.worked_seconds)
    == scraps.sum(scrap => client_seconds(scrap, @hand.stake.shares, @hand.stake.at))
  claim every charge in result { is_rated_right(charge, @contract, @is_rush) }

  // Work is only rounded separately if it's further apart than the contract's gap.
  claim every i in 1..result.size {
    result[i].from.seconds() - result[i - 1].to.seconds() > @contract.join_gap_minutes * 60
  }

  gap = @contract.join_gap_minutes * 60
  var charges = List<Charge>(), first = 0
  for i, scrap in scraps {
    invariant 0 <= first <= i and (first == i or i < scraps.size)
    invariant charges.sum(charge => charge.worked_seconds)
      == scraps[..first].sum(each => client_seconds(each, @hand.stake.shares, @hand.stake.at))
    invariant if charges.last() is some(last) and first < scraps.size {
      scraps[first].span.from - last.to.seconds() > gap
    }

    if scraps.get(i + 1) is some(next) and next.span.from - scrap.span.to <= gap { continue }
    charges.push(@unrounded_block(scraps[first..i + 1]))
    first = i + 1
  }

  charges
}

// Whether each figure but the rounded minutes follows from the others, by this contract's rates.
pub spec fn is_rated_right(charge: Charge, contract: Contract, is_rush: Bool) -> Bool {
  Charge { worked_seconds, rounded_minutes, after_hours_minutes, percent, .. } = charge
  office_minutes = rounded_minutes - after_hours_minutes
  charge.timer_seconds == charge.overlap_seconds + charge.shared_seconds + worked_seconds
    and after_hours_minutes == rounded_minutes * charge.after_hours_seconds / max(worked_seconds, 1)
    and percent == contract.rates(is_rush)
    and charge.charged_minutes
      == (office_minutes * percent.office + after_hours_minutes * percent.after_hours) / 100
}

// The same block with these rounded minutes, and the charge that follows from them.
pub fn Charge.rounded_to(self, rounded_minutes: Size) -> Charge {
  claim every contract: Contract {
    every is_rush: Bool {
      if is_rated_right(self, contract, is_rush) { is_rated_right(result, contract, is_rush) }
    }
  }

  after_hours_minutes = rounded_minutes * @after_hours_seconds / max(@worked_seconds, 1)
  charged_minutes = @percent.charge(rounded_minutes - after_hours_minutes, after_hours_minutes)
  Charge { ..self, rounded_minutes, after_hours_minutes, charged_minutes }
}

fn Tariff.unrounded_block(self, block: [Scrap]) -> Charge {
  require block.size > 0
  claim result.worked_seconds
    == block.sum(scrap => client_seconds(scrap, @hand.stake.shares, @hand.stake.at))
  claim result.from.seconds() == block[0].span.from
  claim result.to.seconds() == block[block.size - 1].span.to
  claim is_rated_right(result, @contract, @is_rush)

  timer_seconds = block.sum(scrap => scrap.span.seconds())
  ticket_seconds = block.sum(scrap => scrap.seconds())
  worked_seconds = block.sum(scrap => scrap.seconds_for(@hand))
  Charge {
    from: Moment.from_seconds(block[0].span.from),
    to: Moment.from_seconds(block[block.size - 1].span.to),
    timer_seconds,
    overlap_seconds: timer_seconds - ticket_seconds,
    shared_seconds: ticket_seconds - worked_seconds,
    worked_seconds,
    after_hours_seconds: worked_seconds - @office_seconds(block, worked_seconds),
    rounded_minutes: 0,
    after_hours_minutes: 0,
    percent: @contract.rates(@is_rush),
    charged_minutes: 0,
  }
}

fn Tariff.office_seconds(self, block: [Scrap], worked_seconds: Int) -> Int {
  whole = Span { from: block[0].span.from, to: block[block.size - 1].span.to }
  @office.sum(open => {
    // Dealing is slow, so only a block that's partly in office hours is dealt again.
    inside = whole.overlap(open) else return 0
    if inside == whole { return worked_seconds }
    block.sum(scrap => {
      span = scrap.span.overlap(open) else return 0
      Scrap { ..scrap, span }.seconds_for(@hand)
    })
  })
}

// The most that a client's part of some work would add to their charges, if it were done in one go
// in office hours, either as a block of its own or as part of one of the `latest`.
pub fn estimate(
  seconds: Size,
  latest: [Charge],
  contract: Contract,
  stake: Stake,
  is_rush: Bool,
) -> Size {
  claim result == estimated_minutes(
    seconds,
    latest,
    contract,
    stake.shares,
    stake.shares[stake.at].sites,
    is_rush,
  )

  (part, rates) = (stake.part_of(seconds), contract.rates(is_rush))

  // This leaves out the running total so far, so it may be a minute short.
  if contract.has_running_total(stake.is_shared()) { return rates.charge(nearest_minute(part), 0) }

  alone = rates.charge(contract.round_alone(part), 0)
  if part == 0 { return alone }
  var most = 0
  for i, block in latest {
    invariant most == most_added(part, latest[..i], contract)

    most = max(most, block.with_office_time(part, contract).charged_minutes - block.charged_minutes)
  }

  max(alone, most)
}

// The same block with more work in it, on a ticket that has no running total.
fn Charge.with_office_time(self, seconds: Size, contract: Contract) -> Charge {
  claim result.charged_minutes == charged_with(seconds, self, contract)

  (timer_seconds, worked_seconds) = (@timer_seconds + seconds, @worked_seconds + seconds)
  Charge { ..self, timer_seconds, worked_seconds }.rounded_to(contract.round_alone(worked_seconds))
}

pub spec fn estimated_minutes(
  seconds: Int,
  latest: [Charge],
  contract: Contract,
  shares: [Share],
  sites: Int,
  is_rush: Bool,
) -> Int {
  part = seconds * sites / max(shares.sum(share => share.sites), 1)
  percent = if is_rush { contract.rush_percent } else { 100 }
  if shares.size > 1 and contract.shared_work is :exact {
    return rounded_to_minute(part) * percent / 100
  }

  alone = contract.rounded_alone(part) * percent / 100
  if part == 0 { return alone }
  max(alone, most_added(part, latest, contract))
}

spec fn most_added(seconds: Int, blocks: [Charge], contract: Contract) -> Int {
  last = blocks.last() else return 0
  added = charged_with(seconds, last, contract) - last.charged_minutes
  max(most_added(seconds, blocks[..blocks.size - 1], contract), added)
}

spec fn charged_with(seconds: Int, block: Charge, contract: Contract) -> Int {
  worked = block.worked_seconds + seconds
  minutes = contract.rounded_alone(worked)
  after_hours = minutes * block.after_hours_seconds / max(worked, 1)
  ((minutes - after_hours) * block.percent.office + after_hours * block.percent.after_hours) / 100
}
