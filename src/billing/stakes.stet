// Deals a ticket's seconds among its clients, in proportion to their sites.
//
// The clients are halved again and again, and each halving deals its cards as evenly as whole cards
// allow. Giving each site a seat at one table would deal a client with many sites a long run of
// cards, which could be the whole of a short fix.
import json { Json }
import ./spans { Second }

pub type SiteCount = Int where 1 <= it <= 1_000

// How many of a client's sites benefit from a ticket.
pub data Share { client: Text, sites: SiteCount = 1 }
pub Share is Json

// One client's place among a ticket's shares.
pub data Stake { shares: [Share], at: Size } where at < shares.size

pub fn find(shares: [Share], client: Str) -> Stake? {
  Stake { shares, at: try shares.find_where(share => share.client == client) }
}

pub fn Stake.is_shared(self) -> Bool { @shares.size > 1 }

// The client's proportion of some seconds, rounded down.
pub fn Stake.part_of(self, seconds: Size) -> Size {
  seconds * @shares[@at].sites / @shares.sum(share => share.sites)
}

// One halving of some clients, and whether the client is in the first half.
data Halving { first_sites: Size, sites: Size, is_first: Bool } where sites > 0

// A stake with its halvings worked out, so that dealing needn't add up every client's sites.
pub type Hand { pub readonly stake: Stake, halvings: List<Halving> }
  claim every cards: Int { left_after(cards, @halvings) == @stake.gets(cards) }

pub fn Stake.hand(self) -> Hand {
  claim result.stake == self

  var halvings = List<Halving>(), rest = self
  while rest.is_shared() {
    invariant every cards: Int { rest.gets(left_after(cards, halvings)) == @gets(cards) }

    halvings.push(Halving {
      first_sites: rest.shares[..rest.shares.size / 2].sum(share => share.sites),
      sites: rest.shares.sum(share => share.sites),
      is_first: rest.is_in_first_half(),
    })

    rest = rest.own_half()
  }

  Hand { stake: self, halvings }
}

// How many of the first `cards` go to this client.
pub fn Hand.dealt(self, cards: Second) -> Second {
  claim result == cards_for(cards, @stake.shares, @stake.at)

  var left = cards
  for i, halving in @halvings {
    invariant left == left_after(cards, @halvings[..i])

    first_cards = left * halving.first_sites / halving.sites
    left = if halving.is_first { first_cards } else { left - first_cards }
  }

  left
}

spec fn left_after(cards: Int, halvings: [Halving]) -> Int {
  last = halvings.last() else return cards
  before = left_after(cards, halvings[..halvings.size - 1])
  first_cards = before * last.first_sites / last.sites
  if last.is_first { first_cards } else { before - first_cards }
}

// Whether each halving puts both on the same side, with the same proportion. Then they get the very
// same cards.
pub fn Stake.is_dealt_like(self, other: Stake) -> Bool {
  decreases @shares.size
  claim if result {
    every cards: Int { cards < 0 or @gets(cards) == other.gets(cards) }
  }

  if not @is_shared() or not other.is_shared() { return @shares.size == other.shares.size }
  if @is_in_first_half() != other.is_in_first_half() { return false }
  if not are_halved_alike(@shares, other.shares) { return false }

  (mine, theirs) = (@own_half(), other.own_half())
  if not mine.is_dealt_like(theirs) { return false }
  prove every cards: Int {
    if cards >= 0 { @gets(cards) == other.gets(cards) }
  } by {
    prove 0 <= @passed_on(cards) and @passed_on(cards) == other.passed_on(cards)
    prove mine.gets(@passed_on(cards)) == theirs.gets(@passed_on(cards))
  }

  true
}

fn are_halved_alike(a: [Share], b: [Share]) -> Bool {
  require a.size > 0, b.size > 0
  claim if result {
    every cards: Int {
      cards < 0 or to_first_half(cards, a) == to_first_half(cards, b)
    }
  }

  (a_first, a_all) = (a[..a.size / 2].sum(share => share.sites), a.sum(share => share.sites))
  (b_first, b_all) = (b[..b.size / 2].sum(share => share.sites), b.sum(share => share.sites))
  if a_first * b_all != b_first * a_all { return false }
  prove every cards: Int {
    if cards >= 0 { to_first_half(cards, a) == to_first_half(cards, b) }
  } by {
    equal_fractions_round_alike(cards, a_first, a_all, b_first, b_all)
  }

  true
}

proof fn equal_fractions_round_alike(cards: Int, a: Int, a_all: Int, b: Int, b_all: Int) {
  require cards >= 0, a >= 0, b >= 0, a_all > 0, b_all > 0, a * b_all == b * a_all
  claim cards * a / a_all == cards * b / b_all

  part = cards * a / a_all
  prove part * a_all * b_all <= cards * a * b_all < (part + 1) * a_all * b_all
}

fn Stake.is_in_first_half(self) -> Bool { @at < @shares.size / 2 }

fn Stake.own_half(self) -> Stake {
  require @is_shared()
  claim result.shares.size < @shares.size
  claim every cards: Int { @gets(cards) == result.gets(@passed_on(cards)) }

  half = @shares.size / 2
  if @is_in_first_half() { return Stake { shares: @shares[..half], at: @at } }
  Stake { shares: @shares[half..], at: @at - half }
}

pub spec fn Stake.gets(self, cards: Int) -> Int { cards_for(cards, @shares, @at) }

// How many of the cards go to the client's half.
spec fn Stake.passed_on(self, cards: Int) -> Int {
  first = to_first_half(cards, @shares)
  if @at < @shares.size / 2 { first } else { cards - first }
}

spec fn sites_in(shares: [Share]) -> Int {
  claim result >= shares.size

  shares.sum(share => share.sites)
}

spec fn to_first_half(cards: Int, shares: [Share]) -> Int {
  if shares.is_empty() {
    0
  } else {
    cards * sites_in(shares[..shares.size / 2]) / sites_in(shares)
  }
}

pub spec fn cards_for(cards: Int, shares: [Share], at: Int) -> Int {
  decreases shares.size

  if shares.size <= 1 { return cards }
  (half, first) = (shares.size / 2, to_first_half(cards, shares))
  if at < half {
    cards_for(first, shares[..half], at)
  } else {
    cards_for(cards - first, shares[half..], at - half)
  }
}

// The place among the shares of the client who gets this card.
pub spec fn holder_of(card: Int, shares: [Share]) -> Int {
  decreases shares.size
  claim 0 <= result < max(shares.size, 1)

  if shares.size <= 1 { return 0 }
  (half, first) = (shares.size / 2, to_first_half(card, shares))
  if to_first_half(card + 1, shares) > first {
    holder_of(first, shares[..half])
  } else {
    half + holder_of(card - first, shares[half..])
  }
}

pub proof fn a_card_goes_to_its_holder(card: Int, shares: [Share], at: Int) {
  require card >= 0, 0 <= at < shares.size
  decreases shares.size
  claim cards_for(card + 1, shares, at)
    == cards_for(card, shares, at) + if holder_of(card, shares) == at { 1 } else { 0 }

  if shares.size > 1 {
    (half, first) = (shares.size / 2, to_first_half(card, shares))
    if at < half {
      a_card_goes_to_its_holder(first, shares[..half], at)
    } else {
      a_card_goes_to_its_holder(card - first, shares[half..], at - half)
    }
  }
}

pub proof fn all_are_dealt(cards: Int, shares: [Share]) {
  require shares.size > 0
  decreases shares.size
  claim range_list(0, shares.size).sum(at => cards_for(cards, shares, at)) == cards

  if shares.size > 1 {
    (half, first) = (shares.size / 2, to_first_half(cards, shares))
    all_are_dealt(first, shares[..half])
    all_are_dealt(cards - first, shares[half..])
    prove range_list(0, half).sum(at => cards_for(cards, shares, at)) == first
    prove range_list(half, shares.size).sum(at => cards_for(cards, shares, at)) == cards - first
  }
}

// Of the cards from..to, a client gets their proportion, to within one for each halving.
pub proof fn dealing_is_fair(from: Int, to: Int, shares: [Share], at: Int, halvings: Int) {
  require from >= 0, to >= 0, halvings >= 0, 0 <= at < shares.size <= 1 << halvings
  decreases shares.size

  spec dealt = cards_for(to, shares, at) - cards_for(from, shares, at)
  claim is_near(dealt, to - from, shares[at].sites, sites_in(shares), halvings)

  if shares.size > 1 {
    (half, all) = (shares.size / 2, sites_in(shares))
    (first, second) = (shares[..half], shares[half..])
    (low, high) = (to_first_half(from, shares), to_first_half(to, shares))
    if at < half {
      dealing_is_fair(low, high, first, at, halvings - 1)
      errors_add(dealt, high - low, to - from, shares[at].sites, sites_in(first), all, halvings - 1)
    } else {
      dealing_is_fair(from - low, to - high, second, at - half, halvings - 1)
      errors_add(
        dealt,
        to - from - (high - low),
        to - from,
        shares[at].sites,
        sites_in(second),
        all,
        halvings - 1,
      )
    }
  }
}

// Whether `dealt` is within `error` of cards * sites / of.
spec fn is_near(dealt: Int, cards: Int, sites: Int, of: Int, error: Int) -> Bool {
  -error * of <= dealt * of - cards * sites <= error * of
}

proof fn errors_add(
  dealt: Int,
  passed_on: Int,
  cards: Int,
  own: Int,
  half: Int,
  all: Int,
  error: Int,
) {
  require 0 < own <= half <= all
  require is_near(passed_on, cards, half, all, 1), is_near(dealt, passed_on, own, half, error)
  claim is_near(dealt, cards, own, all, error + 1)
}
