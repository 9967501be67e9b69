// Ranks the products of one category and region by margin, and puts each in band A, B or C.

pub type Band = a | b | c

// One product's margin in one region over a year. The limit is a trillion in whole currency.
pub type Cents = Int where -100_000_000_000_000 <= it <= 100_000_000_000_000

pub type Percent = Decimal(2)

// `share_ahead` is the part of the category's margin that's earned by products which rank higher.
// It's rounded down, and is none if no product earned anything.
pub data Place { rank: Int, share_ahead: Percent?, band: Band }

// Returns a place for each margin, in the same order. Equal margins share a place, so that a class
// never depends on the order of the products.
pub fn rank(margins: [Cents]) -> List<Place> {
  claim result.size == margins.size
  claim every i in 0..margins.size { result[i].band == band_by_share(margins, margins[i]) }

  sorted = margins.sorted()
  totals = running_totals(sorted)
  var places = List<Place>()
  for margin in margins { places.push(place_of(margin, sorted, totals)) }

  places
}

// Item n of the result is what the first n products earn. A loss counts as nothing, or the shares
// of the others would add up to more than the whole.
fn running_totals(margins: [Cents]) -> List<i128> {
  claim are_running_totals(result, margins)

  var totals: List<i128> = [0]
  for at, margin in margins { totals.push(totals[at] + max(margin, 0)) }

  totals
}

fn place_of(margin: Cents, sorted: [Cents], totals: [i128]) -> Place {
  proved require sorted.is_sorted(), are_running_totals(totals, sorted)
  claim result.band == band_by_share(sorted, margin)

  not_ahead = sorted.partition_point(other => other <= margin)
  total = totals[sorted.size]
  ahead = total - totals[not_ahead]
  prove if margin > 0 { ahead == earned_above(sorted, margin) } by {
    splits_at(sorted, not_ahead, margin)
  }

  Place {
    rank: sorted.size - not_ahead + 1,
    share_ahead: percent_of(ahead, total),
    band: band_of(margin, ahead, total),
  }
}

// The product that crosses a line is still inside it, so one that earns 90% by itself is an A.
fn band_of(margin: Cents, ahead: i128, total: i128) -> Band {
  if margin <= 0 { return :c }
  if ahead * 100 < total * 80 { :a } else if ahead * 100 < total * 95 { :b } else { :c }
}

fn percent_of(part: i128, whole: i128) -> Percent? {
  if whole == 0 { return none }
  Percent.units(Int(part * 10_000 / whole))
}

// ## What's proved

spec fn earned_above(margins: [Cents], floor: Int) -> Int {
  margins.sum(margin => if margin > floor { margin } else { 0 })
}

pub spec fn band_by_share(margins: [Cents], margin: Int) -> Band {
  if margin > 0 and 5 * earned_above(margins, margin) < 4 * earned_above(margins, 0) { return :a }
  if margin > 0 and 20 * earned_above(margins, margin) < 19 * earned_above(margins, 0) { return :b }
  :c
}

spec fn are_running_totals(totals: [i128], margins: [Cents]) -> Bool {
  totals.size == margins.size + 1
    and every n in 0..=margins.size { totals[n] == earned_above(margins[..n], 0) }
}

proof fn splits_at(margins: [Cents], at: Int, floor: Int) {
  require 0 <= at <= margins.size, floor > 0
  require every margin in margins[..at] { margin <= floor }
  require every margin in margins[at..] { margin > floor }
  claim earned_above(margins, floor) == earned_above(margins, 0) - earned_above(margins[..at], 0)
}

// A product is never in a lower band than one that earned the same or less.
pub proof fn earning_more_never_hurts(margins: [Cents], more: Size, less: Size) {
  require more < margins.size, less < margins.size, margins[more] >= margins[less]
  claim Int(rank(margins)[more].band) <= Int(rank(margins)[less].band)
}

// A category's best earner always gets the planners' attention.
pub proof fn the_best_earner_is_an_a(margins: [Cents], best: Size) {
  require best < margins.size, margins[best] > 0
  require every margin in margins { margin <= margins[best] }
  claim rank(margins)[best].band == :a
}
