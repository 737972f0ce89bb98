// Divides a stretch among its tickets, and a ticket's time among the sites that it benefits.
//
// Seconds are dealt round a table like cards, counting from 1970 and not from the start of the
// stretch. So there's never a remainder to hand out, and cutting a stretch in two, at midnight or
// at closing time, doesn't move a second from one client to another.
import json { Json }
import ./overlaps { Stretch }
import ./spans { Second, Span }

// The seats from..to at a table that has `of` seats in all.
pub data Seats { from: Size, to: Size, of: Size } where from <= to <= of and of > 0

pub fn Seats.is_shared(self) -> Bool { @to - @from < @of }

// How many of the first `cards` go to the seats before `seat`.
fn dealt_below(cards: Second, seat: Size, of: Size) -> Int {
  require seat <= of and of > 0

  cards / of * seat + min(cards % of, seat)
}

// How many of the first `cards` go to these seats.
fn Seats.dealt(self, cards: Second) -> Second {
  dealt_below(cards, @to, @of) - dealt_below(cards, @from, @of)
}

// One ticket's part of a stretch.
pub data Scrap { span: Span, seat: Seats }

// Returns a scrap for each of the stretch's tickets, in their order.
pub fn scraps_of(stretch: Stretch) -> List<Scrap> {
  claim result.size == stretch.tickets.size
  claim if result.size > 0 {
    result.sum(ticket_seconds) == stretch.span.to - stretch.span.from
  }

  (span, of) = (stretch.span, stretch.tickets.size)
  var scraps = List<Scrap>()
  for i in 0..of {
    invariant if of > 0 {
      scraps.sum(ticket_seconds) == below(span.to, i, of) - below(span.from, i, of)
    }

    scraps.push(Scrap { span, seat: Seats { from: i, to: i + 1, of } })
  }

  scraps
}

// The seconds that go to the scrap's ticket.
pub fn Scrap.seconds(self) -> Int {
  claim result == ticket_seconds(self)

  @seat.dealt(@span.to) - @seat.dealt(@span.from)
}

// Those of the ticket's seconds that go to these sites.
pub fn Scrap.seconds_for(self, sites: Seats) -> Int {
  claim result == site_seconds(self, sites)

  sites.dealt(@seat.dealt(@span.to)) - sites.dealt(@seat.dealt(@span.from))
}

pub type SiteCount = Int where 1 <= it <= 1_000

// How many of a client's sites benefit from a ticket.
pub data Share { client: Text, sites: SiteCount = 1 }
pub Share is Json

// Returns the seats of each share's sites, in their order.
pub fn seats_of(shares: [Share]) -> List<Seats> {
  claim result.size == shares.size
  claim every i, seats in result {
    seats.to - seats.from == shares[i].sites and seats.of == shares.sum(share => share.sites)
  }

  claim if shares.size > 0 {
    every scrap: Scrap {
      result.sum(sites => site_seconds(scrap, sites)) == ticket_seconds(scrap)
    }
  }

  of = shares.sum(share => share.sites)
  var seats = List<Seats>(), from = 0
  for i, share in shares {
    invariant seats.size == i and from == shares[..i].sum(each => each.sites)
    invariant if of > 0 {
      every scrap: Scrap {
        seats.sum(sites => site_seconds(scrap, sites)) == seconds_below(scrap, from, of)
      }
    }

    seats.push(Seats { from, to: from + share.sites, of })
    from += share.sites
  }

  seats
}

// The same amounts in exact arithmetic, so that claims can add them up.
spec fn below(cards: Int, seat: Int, of: Int) -> Int {
  if of > 0 { cards / of * seat + min(cards % of, seat) } else { 0 }
}

spec fn ticket_turns(scrap: Scrap, second: Second) -> Int {
  claim result >= 0

  below(second, scrap.seat.to, scrap.seat.of) - below(second, scrap.seat.from, scrap.seat.of)
}

spec fn ticket_seconds(scrap: Scrap) -> Int {
  ticket_turns(scrap, scrap.span.to) - ticket_turns(scrap, scrap.span.from)
}

spec fn seconds_below(scrap: Scrap, seat: Int, of: Int) -> Int {
  below(ticket_turns(scrap, scrap.span.to), seat, of)
    - below(ticket_turns(scrap, scrap.span.from), seat, of)
}

pub spec fn site_seconds(scrap: Scrap, sites: Seats) -> Int {
  seconds_below(scrap, sites.to, sites.of) - seconds_below(scrap, sites.from, sites.of)
}
