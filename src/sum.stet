// Sums of exact fractions.
//
// Giving thousands of fractions one denominator is slow, and seldom needed. So a Sum keeps its
// whole part apart, and works out the rest only as precisely as its caller asks.
import big { Integer }
import ./bounds { Bounds, Ratio }
import ./wide { Wide }

pub type Divisor = Int where it > 0

type Fraction { numerator: i128, denominator: i128 } where 0 < numerator < denominator

pub type Sum { whole: Wide, fractions: List<Fraction> = [] }

pub fn Sum.new() -> Sum { Sum { whole: Wide(0) } }

pub fn Sum.add_whole(edit self, whole: Wide) { @whole = @whole.plus(whole) }

// Whether `after` is `before` plus exactly n / d, with any remainder as one more fraction.
spec fn has_gained(after: Sum, before: Sum, n: Int, d: Int) -> Bool {
  rest = n - (after.whole.value() - before.whole.value()) * d
  if rest == 0 { return after.fractions == before.fractions }
  count = before.fractions.size
  after.fractions.size == count + 1
    and after.fractions[..count] == before.fractions
    and after.fractions[count].numerator == rest
    and after.fractions[count].denominator == d
}

// Adds numerator / divisor.
pub fn Sum.add(edit self, numerator: Wide, divisor: Divisor) {
  claim has_gained(self, old self, numerator.value(), divisor)

  (quotient, remainder) = numerator.divided(divisor)
  @add_mixed(quotient, remainder, divisor)
}

// Adds numerator / divisor².
pub fn Sum.add_over_square(edit self, numerator: Wide, divisor: Divisor) {
  claim has_gained(self, old self, numerator.value(), divisor * divisor)

  (halfway, low_remainder) = numerator.divided(divisor)
  (quotient, high_remainder) = halfway.divided(divisor)
  @add_mixed(quotient, i128(high_remainder) * divisor + low_remainder, i128(divisor) * divisor)
}

fn Sum.add_mixed(edit self, whole: Wide, numerator: i128, denominator: i128) {
  require 0 <= numerator < denominator

  @add_whole(whole)
  if numerator > 0 { @fractions.push(Fraction { numerator, denominator }) }
}

// How closely each fraction is worked out: not at all, to some binary places, or exactly.
pub type Precision = whole | bits(Size) | exact

// Asks `decide` at finer and finer precision, until it has an answer. Only an exact tie, such as a
// center that lies halfway between two micrometers, is likely to need the last.
pub fn settle<T>(decide: fn(Precision) -> T?) -> T {
  for precision in [Precision.whole, :bits(64), :bits(512)] {
    if decide(precision) is some(answer) { return answer }
  }

  decide(:exact) else panic("exact values leave nothing uncertain")
}

pub fn Sum.bounds(self, precision: Precision) -> Bounds {
  whole = @whole.to_big()
  match precision {
    :whole => @bounds_above(whole, Integer.from_int(1))
    :bits(count) => {
      var floor = whole.shl(count)
      for fraction in @fractions { floor = floor.add(fraction.leading_bits(count)) }
      @bounds_above(floor, Integer.from_int(1).shl(count))
    }
    :exact => {
      value = Ratio { numerator: whole, denominator: Integer.from_int(1) }.plus(@exact_fractions())
      Bounds { low: value, high: value }
    }
  }
}

// `floor` was summed from fractions that were rounded down, and each lost less than one unit.
fn Sum.bounds_above(self, floor: Integer, denominator: Integer) -> Bounds {
  Bounds {
    low: Ratio { numerator: floor, denominator },
    high: Ratio { numerator: floor.add_int(@fractions.size), denominator },
  }
}

fn Fraction.leading_bits(self, count: Size) -> Integer {
  Integer.from_i128(@numerator).shl(count).div_rounded(Integer.from_i128(@denominator), :floor)
    else panic("a denominator is positive")
}

// Fractions with one denominator are added first, since neighbors and mirror images often share it.
fn Sum.exact_fractions(self) -> Ratio {
  var numerators = Map<i128, Wide>()
  for fraction in @fractions {
    edit total = numerators.get_or_insert(fraction.denominator, Wide(0))
    total = total.plus(Wide(fraction.numerator))
  }

  add_in_halves(numerators.map((denominator, total) => {
    Ratio { numerator: total.to_big(), denominator: Integer.from_i128(denominator) }
  }))
}

// Adding by halves multiplies numbers of like size, which is far quicker than a running total.
fn add_in_halves(ratios: [Ratio]) -> Ratio {
  match ratios {
    [] => Ratio(0)
    [only] => only
    else => add_in_halves(ratios[..ratios.size / 2]).plus(add_in_halves(ratios[ratios.size / 2..]))
  }
}
