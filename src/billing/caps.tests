const capped = Contract { retainer_minutes: 60, hard_cap_minutes: 90 }

fn shown(contract: Contract, consented: Minutes) -> Text {
  split_each([45, 60, 15], contract, consented)
    .map(each => "{each.included_minutes}/{each.overage_minutes}/{each.held_minutes}")
    .join(" ")
}

test "the charge that crosses the cap is held in part, and later ones in full" {
  expect shown(capped, each(0, 30, 90)) == "45/0/0 15/30/15 0/0/15"
}

test "consent releases only as much as it names" {
  expect shown(capped, 110) == "45/0/0 15/45/0 0/5/10"
  expect shown(capped, 500) == "45/0/0 15/45/0 0/15/0"
}

test "with no cap nothing is held, and with a cap of 0 everything is" {
  expect shown(Contract { retainer_minutes: 60 }, 0) == "45/0/0 15/45/0 0/15/0"
  expect shown(Contract { retainer_minutes: 0, hard_cap_minutes: 0 }, 0) == "0/0/45 0/0/60 0/0/15"
}
