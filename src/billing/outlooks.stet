// Judges whether a month's projected charges call for a warning.
import ./caps
import ./contracts { Contract, Minutes }

pub type Outlook = on_track | near_retainer | over_retainer | over_cap

const warning_percent = 80

pub fn outlook(projected: Size, contract: Contract, consented: Minutes) -> Outlook {
  // The warning comes no later than the retainer is used up.
  claim if projected > 0 and projected >= contract.retainer_minutes { result is not :on_track }
  claim (result is :on_track) == (projected == 0 or projected * 5 < contract.retainer_minutes * 4)
  claim (result is :over_retainer | :over_cap) == (projected > contract.retainer_minutes)
  claim (result is :over_cap)
    == (contract.hard_cap_minutes is some(cap) and projected > max(cap, consented))

  split = caps.split(projected, contract, consented)
  if split.held_minutes > 0 { return :over_cap }
  if split.overage_minutes > 0 { return :over_retainer }
  is_near = projected > 0 and projected * 100 >= contract.retainer_minutes * warning_percent
  if is_near { :near_retainer } else { :on_track }
}

test "each outlook begins at its own threshold" {
  contract = Contract { retainer_minutes: 100, hard_cap_minutes: 120 }
  expect outlook(each(0, 79), contract, 0) == :on_track
  expect outlook(each(80, 100), contract, 0) == :near_retainer
  expect outlook(each(101, 120), contract, 0) == :over_retainer
  expect outlook(121, contract, 0) == :over_cap
  expect outlook(121, contract, 121) == :over_retainer
  expect outlook(0, Contract { retainer_minutes: 0 }, 0) == :on_track
}
