import ./sharing { Seats }
import ./stakes { Share }

const shares: List<Share> = [Share { client: "a" }, Share { client: "b" }]
const alone = Seats { from: 0, to: 1, of: 1 }
const half = Seats { from: 0, to: 1, of: 2 }

const contract = Contract {
  retainer_minutes: 600,
  shared_work: :rounded,
  after_hours_percent: 150,
  rush_percent: 200,
}

const office: List<Span> = [Span { from: 0, to: 100 * 60 }]

fn tariff() -> Tariff {
  Tariff { contract, office, hand: Stake { shares: shares[..1], at: 0 }.hand(), is_rush: false }
}

fn minutes(from: u16, to: u16, seat: Seats = alone) -> Scrap {
  Scrap { span: Span { from: Int(from) * 60, to: Int(to) * 60 }, seat }
}

fn priced(by: Tariff, scraps: [Scrap]) -> List<Charge> {
  blocks = by.unrounded_blocks(scraps)
  blocks.map(block => block.rounded_to(contract.round_alone(block.worked_seconds)))
}

fn charged(scraps: [Scrap]) -> List<Size> {
  priced(tariff(), scraps).map(each => each.charged_minutes)
}

test "scraps within the gap are rounded once, and the gap isn't charged" {
  expect charged([minutes(0, 4), minutes(14, 18), minutes(28, 32)]) == [15]
  expect charged([minutes(0, 4), minutes(15, 19), minutes(28, 32)]) == [15, 15]
  expect charged([]).is_empty()
}

test "a block that runs past closing time is rounded once, and charged in proportion" {
  [charge] = priced(tariff(), [minutes(92, 108)]) else panic("that's one block")
  expect (charge.after_hours_seconds, charge.rounded_minutes) == (480, 30)
  expect (charge.after_hours_minutes, charge.charged_minutes) == (15, 37)
}

test "a charge shows what went to other tickets and other clients" {
  shared_rush = Tariff { ..tariff(), hand: Stake { shares, at: 0 }.hand(), is_rush: true }
  [charge] =
    priced(shared_rush, [minutes(0, 20), minutes(20, 60, half)]) else panic("that's one block")
  expect (charge.timer_seconds, charge.overlap_seconds, charge.shared_seconds)
    == (3_600, 1_200, 1_200)
  expect (charge.worked_seconds, charge.rounded_minutes, charge.charged_minutes) == (1_200, 30, 60)
}
