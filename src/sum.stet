// Sums of exact fractions.
//
// Giving thousands of fractions one denominator is slow, and seldom needed. So a Sum keeps its
// whole part apart, and works out the rest only as precisely as its caller asks.
import big { Integer }
import ./bounds { Bounds, Ratio }
import ./grains { one, one_over }
import ./wide { Wide }

pub type Divisor = Int where it > 0

type Fraction { numerator: i128, denominator: i128 } where 0 < numerator < denominator

pub type Sum { whole: Wide, fractions: List<Fraction> = [] }

// The exact value, in grains.
pub spec fn Sum.value(self) -> Int {
  opaque

  @whole.value() * one() + @fractions.sum(fraction => fraction.value())
}

spec fn Fraction.value(self) -> Int { @numerator * one_over(@denominator) }

pub fn Sum.new() -> Sum {
  claim result.value() == 0

  Sum { whole: Wide(0) }
}

pub fn Sum.add_whole(edit self, whole: Wide) {
  claim @value() == (old self).value() + whole.value() * one()

  @whole = @whole.plus(whole)
}

// Whether `after` is `before` plus exactly n / d, with any remainder as one more fraction.
spec fn has_gained(after: Sum, before: Sum, n: Int, d: Int) -> Bool {
  rest = n - (after.whole.value() - before.whole.value()) * d
  if rest == 0 { return after.fractions == before.fractions }
  count = before.fractions.size
  after.fractions.size == count + 1
    and after.fractions[..count] == before.fractions
    and after.fractions[count].numerator == rest
    and after.fractions[count].denominator == d
}

// Adds numerator / divisor.
pub fn Sum.add(edit self, numerator: Wide, divisor: Divisor) {
  claim has_gained(self, old self, numerator.value(), divisor)
  claim @value() == (old self).value() + numerator.value() * one_over(divisor)

  (quotient, remainder) = numerator.divided(divisor)
  @add_mixed(quotient, remainder, divisor)
}

// Adds numerator / divisor².
pub fn Sum.add_over_square(edit self, numerator: Wide, divisor: Divisor) {
  claim has_gained(self, old self, numerator.value(), divisor * divisor)
  claim @value() == (old self).value() + numerator.value() * one_over(divisor * divisor)

  @add_over_product(numerator, divisor, divisor)
}

// Adds numerator / (first * second).
pub fn Sum.add_over_product(edit self, numerator: Wide, first: Divisor, second: Divisor) {
  claim has_gained(self, old self, numerator.value(), first * second)
  claim @value() == (old self).value() + numerator.value() * one_over(first * second)

  (halfway, low_remainder) = numerator.divided(first)
  (quotient, high_remainder) = halfway.divided(second)
  @add_mixed(quotient, i128(high_remainder) * first + low_remainder, i128(first) * second)
}

fn Sum.add_mixed(edit self, whole: Wide, numerator: i128, denominator: i128) {
  require 0 <= numerator < denominator
  claim has_gained(self, old self, whole.value() * denominator + numerator, denominator)
  claim @value() == (old self).value() + whole.value() * one() + numerator * one_over(denominator)

  @add_whole(whole)
  if numerator > 0 { @fractions.push(Fraction { numerator, denominator }) }
}

// How closely each fraction is worked out: not at all, to some binary places, or exactly.
pub type Precision = whole | bits(Size) | exact

// Asks `decide` at finer and finer precision, until it has an answer. Only an exact tie, such as a
// center that lies halfway between two micrometers, is likely to need the last.
pub fn settle<T>(decide: fn(Precision) -> T?) -> T {
  for precision in [Precision.whole, :bits(64), :bits(512)] {
    if decide(precision) is some(answer) { return answer }
  }

  decide(:exact) else panic("exact values leave nothing uncertain")
}

pub fn Sum.bounds(self, precision: Precision) -> Bounds {
  // At every precision, the bounds enclose the exact sum. At the last, they're equal.
  claim result.encloses(@value(), one())
  claim if precision is :exact { result.low == result.high }

  whole = @whole.to_big()
  match precision {
    :whole => {
      proof sum_bounds(@fractions, fraction => fraction.value(), 0, one())
      @bounds_above(whole, Integer.from_int(1))
    }
    :bits(count) => {
      var floor = whole.shl(count)
      for done, fraction in @fractions {
        spec exact = @whole.value() * one() + @fractions[..done].sum(each => each.value())

        invariant floor.value() * one()
          <= exact * big.power(2, count)
          <= (floor.value() + done) * one()

        floor = floor.add(fraction.leading_bits(count))
      }

      @bounds_above(floor, Integer.from_int(1).shl(count))
    }
    :exact => {
      value = Ratio { numerator: whole, denominator: Integer.from_int(1) }.plus(@exact_fractions())
      Bounds { low: value, high: value }
    }
  }
}

// `floor` was summed from fractions that were rounded down, and each lost less than one unit.
fn Sum.bounds_above(self, floor: Integer, denominator: Integer) -> Bounds {
  Bounds {
    low: Ratio { numerator: floor, denominator },
    high: Ratio { numerator: floor.add_int(@fractions.size), denominator },
  }
}

fn Fraction.leading_bits(self, count: Size) -> Integer {
  claim result.value() * one() <= @value() * big.power(2, count) <= (result.value() + 1) * one()

  Integer.from_i128(@numerator).shl(count).div_rounded(Integer.from_i128(@denominator), :floor)
    else panic("a denominator is positive")
}

// Fractions with one denominator are added first, since neighbors and mirror images often share it.
fn Sum.exact_fractions(self) -> Ratio {
  claim result.is_exactly(@fractions.sum(fraction => fraction.value()), one())

  var numerators = Map<i128, Wide>()
  for done, fraction in @fractions {
    invariant tallied(numerators.entry_list()) == @fractions[..done].sum(each => each.value())

    tally(edit numerators, fraction)
  }

  add_in_halves(numerators.entry_list())
}

// A denominator, and the total of the numerators that have it.
type Group = MapEntry<i128, Wide>

spec fn tallied(groups: [Group]) -> Int {
  groups.sum(group => group.value.value() * one_over(group.key))
}

fn tally(edit numerators: Map<i128, Wide>, fraction: Fraction) {
  claim tallied(numerators.entry_list())
    == tallied((old numerators).entry_list()) + fraction.value()

  total = numerators.get(fraction.denominator) else Wide(0)
  numerators[fraction.denominator] = total.plus(Wide(fraction.numerator))
}

// Adding by halves multiplies numbers of like size, which is far quicker than a running total.
// A sail's two sides make each group whole, and its denominator then needn't be carried along.
fn add_in_halves(groups: [Group]) -> Ratio {
  claim result.is_exactly(tallied(groups), one())

  match groups {
    [] => Ratio(0)
    [only] =>
      Ratio { numerator: only.value.to_big(), denominator: Integer.from_i128(only.key) }.shortened()
    else => add_in_halves(groups[..groups.size / 2]).plus(add_in_halves(groups[groups.size / 2..]))
  }
}
