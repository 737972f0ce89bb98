import ./stakes { SiteCount, Stake }

fn stretch(from: Second, seconds: Second, tickets: Size) -> Stretch {
  Stretch { span: Span { from, to: from + seconds }, tickets: List.filled_by(tickets, i => "t{i}") }
}

test "an hour on three tickets gives each twenty minutes, whenever it starts" {
  hour = stretch(1_800_000_000 + each(0..3), 3_600, 3)
  expect scraps_of(hour).map(scrap => scrap.seconds()) == [1_200, 1_200, 1_200]
}

fn parts(scrap: Scrap, sites: [SiteCount]) -> List<Int> {
  shares = sites.map(count => Share { client: "", sites: count })
  List.filled_by(shares.size, at => scrap.seconds_for(Stake { shares, at }.hand()))
}

test "a shared fix is divided by the number of sites" {
  scrap = scraps_of(stretch(1_800_000_001, 3_600, 2))[1]
  expect parts(scrap, [2, 1]) == [1_200, 600]
  expect parts(scrap, [1_000, 500]) == [1_200, 600]
}

test "an hour for the most clients and sites is shared by them all" {
  hour = scraps_of(stretch(1_800_000_000 + each(0..20) * 997, 3_600, 1))[0]
  expect parts(hour, List.filled(200, SiteCount(1_000))).all(seconds => seconds == 18)
}

type Few = Int where 1 <= it <= 9
type Sites = List<SiteCount> where 1 <= it.size <= 200

test "each second goes to one ticket in turn, and to one of its clients" (
  from: u32,
  seconds: u8,
  tickets: Few,
  sites: Sites,
) {
  for i, scrap in scraps_of(stretch(from, seconds, tickets)) {
    var dealt = List.filled(sites.size, 0)
    for at in Int(from)..Int(from) + seconds {
      second = parts(scraps_of(stretch(at, 1, tickets))[i], sites)
      expect second.filter(part => part != 0)
        == List.filled(if at % tickets == i { 1 } else { 0 }, 1)
      for client, part in second { dealt[client] += part }
    }

    expect parts(scrap, sites) == dealt
    expect (scrap.seconds() * tickets - seconds).abs() < tickets  // within a second of equal
  }
}

fn are_dealt_alike(sites: [SiteCount], at: Size, other_sites: [SiteCount], other_at: Size) -> Bool {
  shares = sites.map(count => Share { client: "", sites: count })
  others = other_sites.map(count => Share { client: "", sites: count })
  Stake { shares, at }.is_dealt_like(Stake { shares: others, at: other_at })
}

test "a client gets the same cards if they keep their side and proportion in each halving" {
  expect are_dealt_alike([1], 0, [9], 0) and are_dealt_alike([3, 2], 0, [6, 1, 3], 0)
  expect are_dealt_alike([2, 1, 3], 2, [1, 1, 1, 3], 3)
  expect not are_dealt_alike([1], 0, [1, 1], 0) and not are_dealt_alike([1, 1], 0, [1, 1], 1)
  expect not are_dealt_alike([2, 1, 3], 2, [2, 2, 2], 2)
}
