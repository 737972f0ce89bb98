// Divides a stretch among its tickets, and a ticket's time among the clients that it benefits.
//
// Seconds are dealt out like cards, counting from 1970 and not from the start of the stretch. So
// there's never a remainder to hand out, and cutting a stretch in two, at midnight or at closing
// time, doesn't move a second from one client to another.
import ./overlaps { Stretch }
import ./spans { Second, Span }
import ./stakes { cards_for, Hand, Share }

// The seats from..to at a table that has `of` seats in all.
pub data Seats { from: Size, to: Size, of: Size } where from <= to <= of and of > 0

// How many of the first `cards` go to the seats before `seat`.
fn dealt_below(cards: Second, seat: Size, of: Size) -> Int {
  require seat <= of and of > 0

  cards / of * seat + min(cards % of, seat)
}

// How many of the first `cards` go to these seats.
fn Seats.dealt(self, cards: Second) -> Second {
  dealt_below(cards, @to, @of) - dealt_below(cards, @from, @of)
}

// One ticket's part of a stretch.
pub data Scrap { span: Span, seat: Seats }

// Returns a scrap for each of the stretch's tickets, in their order.
pub fn scraps_of(stretch: Stretch) -> List<Scrap> {
  claim result.size == stretch.tickets.size
  claim every i, scrap in result { scrap.is_at(stretch.span, i, result.size) }
  claim if result.size > 0 {
    result.sum(ticket_seconds) == stretch.span.to - stretch.span.from
  }

  // Each ticket's part is within a second of an equal one.
  claim every scrap in result {
    (ticket_seconds(scrap) * result.size - stretch.span.seconds()).abs() < result.size
  }

  (span, of) = (stretch.span, stretch.tickets.size)
  var scraps = List<Scrap>()
  for i in 0..of {
    invariant if of > 0 {
      scraps.sum(ticket_seconds) == below(span.to, i, of) - below(span.from, i, of)
    }

    scraps.push(Scrap { span, seat: Seats { from: i, to: i + 1, of } })
  }

  scraps
}

// The seconds that go to the scrap's ticket.
pub fn Scrap.seconds(self) -> Int {
  claim result == ticket_seconds(self)

  @seat.dealt(@span.to) - @seat.dealt(@span.from)
}

// Those of the ticket's seconds that go to one client.
pub fn Scrap.seconds_for(self, hand: Hand) -> Int {
  claim result == client_seconds(self, hand.stake.shares, hand.stake.at)

  hand.dealt(@seat.dealt(@span.to)) - hand.dealt(@seat.dealt(@span.from))
}

// A ticket's clients get all of its seconds, and each is within 8 of their exact proportion, or
// within 1 if there are just two of them.
pub proof fn sharing_is_fair(scrap: Scrap, shares: [Share], at: Size) {
  require at < shares.size <= 200
  claim range_list(0, shares.size).sum(i => client_seconds(scrap, shares, i))
    == ticket_seconds(scrap)

  spec sites = shares.sum(share => share.sites)
  spec error = client_seconds(scrap, shares, at) * sites - ticket_seconds(scrap) * shares[at].sites
  claim error.abs() <= 8 * sites
  claim if shares.size <= 2 { error.abs() <= sites }

  (from, to) = (ticket_turns(scrap, scrap.span.from), ticket_turns(scrap, scrap.span.to))
  stakes.all_are_dealt(from, shares)
  stakes.all_are_dealt(to, shares)
  stakes.dealing_is_fair(from, to, shares, at, 8)
  if shares.size <= 2 { stakes.dealing_is_fair(from, to, shares, at, 1) }
}

// The same amounts in exact arithmetic, so that claims can add them up.
spec fn below(cards: Int, seat: Int, of: Int) -> Int {
  if of > 0 { cards / of * seat + min(cards % of, seat) } else { 0 }
}

spec fn ticket_turns(scrap: Scrap, second: Second) -> Int {
  claim result >= 0

  below(second, scrap.seat.to, scrap.seat.of) - below(second, scrap.seat.from, scrap.seat.of)
}

pub spec fn ticket_seconds(scrap: Scrap) -> Int {
  ticket_turns(scrap, scrap.span.to) - ticket_turns(scrap, scrap.span.from)
}

pub spec fn client_seconds(scrap: Scrap, shares: [Share], at: Int) -> Int {
  cards_for(ticket_turns(scrap, scrap.span.to), shares, at)
    - cards_for(ticket_turns(scrap, scrap.span.from), shares, at)
}

pub spec fn Scrap.is_at(self, span: Span, seat: Int, of: Int) -> Bool {
  @span == span and @seat.from == seat and @seat.to == seat + 1 and @seat.of == of
}

// How many of the seconds before this one would go to one client of the ticket in `seat`.
pub spec fn dealt_before(second: Int, seat: Int, of: Int, shares: [Share], at: Int) -> Int {
  cards_for(below(second, seat + 1, of) - below(second, seat, of), shares, at)
}

pub proof fn a_second_goes_to_one_client(
  second: Int,
  seat: Int,
  of: Int,
  shares: [Share],
  at: Int,
) {
  require second >= 0, 0 <= seat < of, 0 <= at < shares.size

  spec is_theirs = second % of == seat and stakes.holder_of(second / of, shares) == at
  claim dealt_before(second + 1, seat, of, shares, at)
    == dealt_before(second, seat, of, shares, at) + if is_theirs { 1 } else { 0 }

  stakes.a_card_goes_to_its_holder(second / of, shares, at)
}
