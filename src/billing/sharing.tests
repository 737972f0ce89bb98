fn stretch(from: Second, seconds: Second, tickets: Size) -> Stretch {
  Stretch { span: Span { from, to: from + seconds }, tickets: List.filled_by(tickets, i => "t{i}") }
}

test "an hour on three tickets gives each twenty minutes, whenever it starts" {
  hour = stretch(1_800_000_000 + each(0..3), 3_600, 3)
  expect scraps_of(hour).map(scrap => scrap.seconds()) == [1_200, 1_200, 1_200]
}

test "a shared fix is divided by the number of sites" {
  seats = seats_of([Share { client: "a", sites: 2 }, Share { client: "b" }])
  scrap = scraps_of(stretch(1_800_000_001, 3_600, 2))[1]
  expect seats.map(sites => scrap.seconds_for(sites)) == [1_200, 600]
}

type Few = Int where 1 <= it <= 9

test "each second goes to one ticket and one site, in turn" (
  from: u32,
  seconds: u8,
  tickets: Few,
  first: Few,
  second: Few,
) {
  seats = seats_of([Share { client: "a", sites: first }, Share { client: "b", sites: second }])
  for i, scrap in scraps_of(stretch(from, seconds, tickets)) {
    var dealt = [0, 0]
    for at in Int(from)..Int(from) + seconds {
      if at % tickets == i {
        dealt[if at / tickets % (first + second) < first { 0 } else { 1 }] += 1
      }
    }

    expect seats.map(sites => scrap.seconds_for(sites)) == dealt
    expect (scrap.seconds() * tickets - seconds).abs() < tickets  // within a second of equal
  }
}
