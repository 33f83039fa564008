import ./helpers { chance_of, every_text }

test "a decimal, a percentage and a fraction are read exactly" {
  expect chance_of(each("0.65", ".65", "0.6500", "65%", "65.0%", "13/20", "130/200")).fraction()
    == "13/20"
  expect chance_of(each("0", "0.0", "0%", "0/7")).fraction() == "0"
  expect chance_of(each("1", "1.", "1.000", "100%", "7/7")).fraction() == "1"
  expect chance_of("0.5%").fraction() == "1/200"
  expect chance_of("0.{"9".repeat(30)}").fraction() == "{"9".repeat(30)}/1{"0".repeat(30)}"
}

test "what isn't a chance is refused" {
  expect parse(each("65", "1.0000000000000000000001", "101%", "3/2", "-0.1", "0/0", "1/0")) is none
  expect parse(each("", ".", "%", "/", "1/", "/2", "0.1.2", "1/2/3", "1/2%", "5%%")) is none
  expect parse(each("nan", "1e-3", "0,5", " 0.5", "+0.5", "0.5/1", "½")) is none
}

// Reads a part and a whole a character at a time, and cancels them down, as a person would.
fn read_by_hand(text: Str) -> (Int, Int)? {
  var top: Int? = none, bottom: Int? = none, scale = 1, marks = ""
  for char in text.chars {
    if marks.ends_with("%") { return none }
    if char.to_digit(10) is some(digit) {
      if marks == "/" {
        bottom = (bottom else 0) * 10 + digit
      } else {
        top = (top else 0) * 10 + digit
      }

      if marks == "." { scale *= 10 }
    } else {
      marks.push_char(char)
    }
  }

  whole = match marks {
    "" | "." => scale
    "%" | ".%" => 100 * scale
    "/" => try bottom
    else => return none
  }

  part = try top
  if whole == 0 or part > whole { none } else { cancel_down(part, whole) }
}

fn cancel_down(part: Int, whole: Int) -> (Int, Int) {
  common = part.gcd(whole)
  (part / common, whole / common)
}

test "every short text is read just as it would be by hand, or refused" {
  for text in every_text(["0", "1", "7", ".", "/", "%", "-", " "], 5) {
    expect (text, parse(text).map(read => "{read.part} of {read.whole}"))
      == (text, read_by_hand(text).map(((part, whole)) => "{part} of {whole}"))
  }
}

// The recurrences see only the part and the whole, and their time grows with those numbers' digits.
fn expect_read_as(text: Str, part: Int, whole: Int) {
  (top, bottom) = cancel_down(part, whole)
  chance = chance_of(text)
  expect (text, "{chance.part} of {chance.whole}") == (text, "{top} of {bottom}")
}

type Millionths = Int where 0 <= it <= 1_000_000

test "a decimal or a percentage is read in its lowest terms, however it's padded" (
  millionths: Millionths,
  padding: u8,
) {
  zeros = "0".repeat(padding)
  decimal = "{millionths / 1_000_000}.{(millionths % 1_000_000).zero_pad(6)}"
  percentage = "{millionths / 10_000}.{(millionths % 10_000).zero_pad(4)}"
  expect_read_as("{zeros}{decimal}{zeros}", millionths, 1_000_000)
  expect_read_as("{zeros}{percentage}{zeros}%", millionths, 1_000_000)
}

test "a fraction is read in its lowest terms, whatever factor it has in common" (
  wins: u32,
  losses: u32,
  base: u32,
  exponent: u8,
) {
  whole = max(Int(wins) + losses, 1)
  factor = Nat.from_u64(u64(base) + 1).pow(exponent)
  text = "{factor.mul(Nat.from_u64(wins))}/{factor.mul(Nat.from_u64(u64(whole)))}"
  expect_read_as(text, wins, whole)
}

test "a percentage is rounded once, and a tie goes to the even digit" {
  expect chance_of("2/3").percent(4) == "66.6667%"
  expect chance_of("2/3").percent(0) == "67%"
  expect chance_of("2/3").percent(25) == "66.{"6".repeat(24)}7%"
  expect chance_of("0.0005").percent(3) == "0.050%"
  expect chance_of("0.125").percent(0) == "12%"
  expect chance_of("0.875").percent(0) == "88%"
  expect chance_of("0.12500000000000000000000001").percent(0) == "13%"
}

test "only a sure thing is printed as 0% or 100%" {
  expect chance_of("0").percent(2) == "0.00%"
  expect chance_of("1").percent(2) == "100.00%"
  expect chance_of("0.00001").percent(2) == "<0.01%"
  expect chance_of("0.99999").percent(2) == ">99.99%"
  expect chance_of("0.005").percent(0) == "<1%"
  expect chance_of("0.995").percent(0) == ">99%"
}

// Returns a percentage in steps of its last place, and expects it to be well formed.
fn steps_in(printed: Str, places: Int) -> Int {
  (units, decimals) = printed.trim_chars(ascii_set("<>%")).cut('.')
  expect printed.ends_with("%") and decimals?.size == if places == 0 { none } else { places }
  expect units == "{units.to_int() else -1}"
  "{units}{decimals else ""}".parse_digits(10) else panic("it's a number")
}

// Some of these wholes put a chance just halfway between two digits, at each number of places.
test "a percentage and its opposite add up to 100%" {
  places = each(0..3)
  whole = each(3, 8, 80, 200, 800, 2000, 20_000)
  steps = 100 * Int(10).pow(places)
  for part in 0..=min(whole, 250) {
    (one, other) = (
      chance_of("{part}/{whole}").percent(places),
      chance_of("{whole - part}/{whole}").percent(places),
    )
    expect steps_in(one, places) + steps_in(other, places) == steps
    expect one.starts_with("<") == other.starts_with(">")
    expect one.starts_with(">") == other.starts_with("<")
  }
}

test "a fraction reads back as the same chance" (wins: u32, losses: u32) {
  whole = Int(wins) + losses + 1
  again = chance_of(chance_of("{wins}/{whole}").fraction())
  expect again.part.mul(Nat.from_u64(u64(whole))) == again.whole.mul(Nat.from_u64(wins))
}

test "any text is read or refused" (text: Text) { _ = parse(text)?.percent(2) }
