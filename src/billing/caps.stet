// Sets a month's charges against the retainer and the hard cap.
import json { Json }
import ./contracts { Contract, Minutes }

// Included and overage minutes are billed. Held ones aren't.
pub data Split { included_minutes: Size, overage_minutes: Size, held_minutes: Size }
pub Split is Json

pub fn Split.billed_minutes(self) -> Int { @included_minutes + @overage_minutes }

// `consented` is the total that the client has agreed to be billed this month, or 0.
pub fn split(charged: Size, contract: Contract, consented: Minutes) -> Split {
  spec billed = result.included_minutes + result.overage_minutes
  claim billed + result.held_minutes == charged
  claim result.included_minutes == min(charged, contract.retainer_minutes)
  claim if contract.hard_cap_minutes is some(cap) { billed <= cap or billed <= consented }

  // Nothing is held that could be billed.
  claim if result.held_minutes > 0 {
    contract.hard_cap_minutes is some(cap) and billed >= cap and billed >= consented
  }

  billable = match contract.hard_cap_minutes {
    some(cap) => min(charged, max(cap, consented))
    none => charged
  }

  included_minutes = min(billable, contract.retainer_minutes)
  Split {
    included_minutes,
    overage_minutes: billable - included_minutes,
    held_minutes: charged - billable,
  }
}

// Splits each of a month's charges. The earliest use the retainer, and the latest are held.
pub fn split_each(charges: [Size], contract: Contract, consented: Minutes) -> List<Split> {
  spec billed = result.sum(each => each.included_minutes + each.overage_minutes)
  claim result.size == charges.size
  claim every i, each in result {
    each.included_minutes + each.overage_minutes + each.held_minutes == charges[i]
  }

  claim if contract.hard_cap_minutes is some(cap) { billed <= cap or billed <= consented }

  // Together they're split as their total would be.
  spec charged = charges.sum()
  claim result.sum(each => each.included_minutes) == min(charged, contract.retainer_minutes)
  claim result.sum(each => each.overage_minutes)
    == billable_of(charged, contract, consented) - min(charged, contract.retainer_minutes)
  claim result.sum(each => each.held_minutes) == charged - billable_of(charged, contract, consented)

  var splits = List<Split>(), total = 0, before = split(0, contract, consented)
  for i, minutes in charges {
    invariant total == charges[..i].sum()
    invariant before.included_minutes == min(total, contract.retainer_minutes)
    invariant before.billed_minutes() == billable_of(total, contract, consented)
    invariant splits.sum(each => each.included_minutes) == before.included_minutes
    invariant splits.sum(each => each.overage_minutes) == before.overage_minutes
    invariant splits.sum(each => each.held_minutes) == before.held_minutes
    invariant before.billed_minutes() + before.held_minutes == total

    total += minutes
    after = split(total, contract, consented)
    splits.push(Split {
      included_minutes: after.included_minutes - before.included_minutes,
      overage_minutes: after.overage_minutes - before.overage_minutes,
      held_minutes: after.held_minutes - before.held_minutes,
    })

    before = after
  }

  splits
}

pub spec fn billable_of(charged: Int, contract: Contract, consented: Minutes) -> Int {
  if contract.hard_cap_minutes is some(cap) { min(charged, max(cap, consented)) } else { charged }
}
