// A fraction's remainder by a large prime. Sums, products and quotients of fractions keep their
// remainders, so a model can work in these and be exact, without the program's big numbers. Two
// different fractions have the same one about once in 10^18 times.

const prime = 1_000_000_000_000_000_009

pub data Residue { value: Int }

pub fn Residue.of(number: i128) -> Residue { Residue { value: Int(number % prime) } }
pub fn Residue.plus(self, other: Residue) -> Residue { Residue.of(@value + other.value) }
pub fn Residue.minus(self, other: Residue) -> Residue { Residue.of(@value + prime - other.value) }
pub fn Residue.times(self, other: Residue) -> Residue { Residue.of(i128(@value) * other.value) }

// Multiplies by the divisor's inverse, which Euclid's algorithm finds.
pub fn Residue.over(self, divisor: Residue) -> Residue {
  require divisor.value != 0

  var a = prime, b = divisor.value, a_factor = 0, b_factor = 1
  while b != 1 {
    (a_factor, b_factor) = (b_factor, a_factor - a / b * b_factor)
    (a, b) = (b, a % b)
  }

  @times(Residue.of(b_factor + prime))
}

// Reads a whole number, of any length.
pub fn Residue.read(digits: Str) -> Residue {
  var number = Residue.of(0)
  for byte in digits.bytes {
    number = Residue.of(i128(number.value) * 10 + (byte.to_digit(10) else panic("it's a digit")))
  }

  number
}

test "dividing undoes multiplying" (number: u64, divisor: u32) {
  by = Residue.of(Int(divisor) + 1)
  expect Residue.of(number).times(by).over(by) == Residue.of(number)
}
