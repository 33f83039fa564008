// An exact probability, and how it's read and printed.
part proofs/chance

import big { Nat }
import system

// The fraction `part / whole`, which needn't be in its lowest terms.
pub data Chance { part: Nat, whole: Nat } where not whole.is_zero(), part.compare(whole) <= 0

pub Chance is Shown {
  fn text(self) -> Text { @fraction() }
}

pub Chance is FromText {
  misfit = "must be a chance from 0 to 1, such as 0.65, 65% or 13/20"

  fn read(text: Str) -> Chance? { parse(text) }
}

// Reads a decimal, a percentage or a fraction, with no rounding. The chance comes in its lowest
// terms, since the recurrences never divide, and would multiply any common factor up at every step.
pub fn parse(text: Str) -> Chance? {
  if text.cut('/') is (top, some(bottom)) {
    return ratio(try parse_digits(top), try parse_digits(bottom))
  }

  if text.strip_suffix("%") is some(number) {
    parse_decimal(number, 2)
  } else {
    parse_decimal(text, 0)
  }
}

// Reads a decimal whose point has been moved `shift` places to the right.
fn parse_decimal(text: Str, shift: u8) -> Chance? {
  (units, after_point) = text.cut('.')
  places = after_point else ""
  ratio(try parse_digits("{units}{places}"), power_of_ten(places.size + shift))
}

fn parse_digits(text: Str) -> Nat? { Nat.parse_decimal(text, system.no_limit) }

fn ratio(take part: Nat, take whole: Nat) -> Chance? {
  if whole.is_zero() or part.compare(whole) > 0 { return none }
  Chance { part, whole }.in_lowest_terms()
}

fn power_of_ten(exponent: Size) -> Nat { Nat.from_u64(10).pow(exponent) }

fn Chance.in_lowest_terms(self) -> Chance {
  common = @part.gcd(@whole)
  top = @part.div_rem(common) else panic("a whole isn't zero, so nor is its divisor")
  bottom = @whole.div_rem(common) else panic("a whole isn't zero, so nor is its divisor")
  Chance { part: top.quotient, whole: bottom.quotient }
}

// Returns the chance in its lowest terms, such as "13/20", "0" or "1".
pub fn Chance.fraction(self) -> Text {
  lowest = @in_lowest_terms()
  if lowest.whole == Nat.from_u64(1) { "{lowest.part}" } else { "{lowest.part}/{lowest.whole}" }
}

// A chance as a whole number of steps. One that would round to impossible or to certain, and isn't,
// has a case of its own.
type Rounded = near(Nat) | almost_impossible | almost_certain

// Whether `count` is the whole number of steps nearest to `part / whole`, or the even one if two
// are.
spec fn is_nearest(count: Int, steps: Int, part: Int, whole: Int) -> Bool {
  opaque
  twice_the_error = 2 * (count * whole - part * steps).abs()
  twice_the_error < whole or (twice_the_error == whole and count % 2 == 0)
}

spec fn Rounded.count(self, steps: Int) -> Int {
  match self {
    :near(count) => count.value()
    :almost_impossible => 0
    :almost_certain => steps
  }
}

// Rounds to the nearest of `steps` equal steps. A tie goes to the even one, so that a chance and
// its opposite still add up to 100%.
fn Chance.rounded(self, steps: Nat) -> Rounded {
  // The error is at most half a step.
  claim if result is :near(count) {
    2 * (count.value() * @whole.value() - @part.value() * steps.value()).abs() <= @whole.value()
  }

  // A tie goes to the even step.
  claim is_nearest(result.count(steps.value()), steps.value(), @part.value(), @whole.value())

  // Only what's impossible is called 0%, and only what's certain 100%.
  claim if result is :near(count) and count.value() == 0 { @part.value() == 0 }
  claim if result is :near(count) and count.value() == steps.value() {
    @part.value() == @whole.value()
  }

  // The other two cases are kept for chances within half a step of those.
  claim if result is :almost_impossible {
    @part.value() > 0 and 2 * @part.value() * steps.value() <= @whole.value()
  }

  claim if result is :almost_certain {
    @part.value() < @whole.value()
      and 2 * (@whole.value() - @part.value()) * steps.value() <= @whole.value()
  }

  nearest = @part.mul(steps).to_integer().div_rounded(@whole.to_integer(), :half_even)
    else panic("a whole isn't zero")
  count = nearest.magnitude
  if count.is_zero() and not @part.is_zero() { return :almost_impossible }
  if count.compare(steps) == 0 and @part.compare(@whole) != 0 { return :almost_certain }
  :near(count)
}

// Rounds to a percentage with this many decimal places, counted in steps of its last place.
fn Chance.rounded_percent(self, places: Size) -> Rounded {
  spec steps = 100 * big.power(10, places)
  claim is_nearest(result.count(steps), steps, @part.value(), @whole.value())
  claim (result is :almost_impossible) == (result.count(steps) == 0 and @part.value() > 0)
  claim (result is :almost_certain)
    == (result.count(steps) == steps and @part.value() < @whole.value())

  @rounded(power_of_ten(places).mul(Nat.from_u64(100)))
}

// A chance and its opposite are printed as percentages that add up to 100%, or else as a pair such
// as "<1%" and ">99%".
pub proof fn opposites_add_up(one: Chance, other: Chance, places: Size) {
  require one.whole.value() == other.whole.value()
  require one.part.value() + other.part.value() == one.whole.value()

  spec first = one.rounded_percent(places)
  spec second = other.rounded_percent(places)
  claim if first is :near(count) and second is :near(rest) {
    count.value() + rest.value() == 100 * big.power(10, places)
  }

  claim (first is :almost_impossible) == (second is :almost_certain)
  claim (first is :almost_certain) == (second is :almost_impossible)

  steps = 100 * big.power(10, places)
  halves_cancel(
    first.count(steps),
    second.count(steps),
    one.part.value(),
    other.part.value(),
    one.whole.value(),
    steps,
  )
}

// Returns a percentage with this many decimal places, such as "65.00%", "<0.01%" or ">99.99%".
pub fn Chance.percent(self, places: Size) -> Text {
  match @rounded_percent(places) {
    :near(count) => "{with_point(count.decimal(), places)}%"
    :almost_impossible => "<{with_point("1", places)}%"
    :almost_certain => ">{with_point("99" + "9".repeat(places), places)}%"
  }
}

// Puts a decimal point before the last `places` digits.
fn with_point(digits: Str, places: Size) -> Text {
  if places == 0 { return digits }
  padded = digits.pad_start(places + 1, '0')
  point = padded.size - places
  "{padded[..point]}.{padded[point..]}"
}
