// A score in points or in games. A tie can last any length of time, so the numbers have no limit.
import big { Nat }
import system
import ./odds { Player }

const one = Nat.from_u64(1)

pub data Score { a: Nat, b: Nat }

// Gives the score as numbers, for claims.
pub spec fn Score.value(self) -> (Int, Int) { (@a.value(), @b.value()) }

pub fn Score.of(a: Size, b: Size) -> Score {
  claim result.a.value() == a and result.b.value() == b

  Score { a: Nat.from_u64(u64(a)), b: Nat.from_u64(u64(b)) }
}

pub const love_all = Score.of(0, 0)

pub Score is Shown {
  fn text(self) -> Text { "{@a}-{@b}" }
}

// Reads two plain counts, such as 9-8.
pub fn parse(text: Str) -> Score? {
  (a, some(b)) = text.cut('-') else return none
  Score {
    a: try Nat.parse_decimal(a, system.no_limit),
    b: try Nat.parse_decimal(b, system.no_limit),
  }
}

// Returns the larger of the two numbers.
fn Score.high(self) -> read Nat {
  if @a.compare(@b) >= 0 { @a } else { @b }
}

pub fn Score.low(self) -> read Nat {
  if @a.compare(@b) >= 0 { @b } else { @a }
}

// Returns none if the score is level.
pub fn Score.leader(self) -> Player? {
  claim (result == :a) == (@a.value() > @b.value()) and (result == :b) == (@b.value() > @a.value())

  order = @a.compare(@b)
  if order > 0 { :a } else if order < 0 { :b } else { none }
}

// Returns the two numbers, if neither is above `most`.
pub fn Score.within(self, most: Size) -> (Size, Size)? {
  claim (result is none) == (max(@a.value(), @b.value()) > most)
  claim if result is some((a, b)) { a == @a.value() and b == @b.value() }

  a = try @a.to_u64()
  b = try @b.to_u64()
  if max(a, b) <= most { (Size(a), Size(b)) } else { none }
}

// Whether neither player leads by two.
pub fn Score.is_close(self) -> Bool {
  claim result == ((@a.value() - @b.value()).abs() <= 1)

  @high().compare(@low().add(one)) <= 0
}

// Returns the score once this player has won the next contest.
pub fn Score.after(self, winner: Player) -> Score {
  claim result.value()
    == if winner == :a { (@a.value() + 1, @b.value()) } else { (@a.value(), @b.value() + 1) }

  if winner == :a { Score { a: @a.add(one), b: @b } } else { Score { a: @a, b: @b.add(one) } }
}

// Returns the score before this player won the last contest.
pub fn Score.before(self, winner: Player) -> Score {
  claim result.value()
    == if winner == :a { (@a.value() - 1, @b.value()) } else { (@a.value(), @b.value() - 1) }

  earlier = (if winner == :a { @a } else { @b }).checked_sub(one) else panic("a winner has a score")
  if winner == :a { Score { a: earlier, b: @b } } else { Score { a: @a, b: earlier } }
}

// Returns the number of contests played, modulo 4. Every serve order repeats after that many.
pub fn Score.turn(self) -> Size {
  claim result == (@a.value() + @b.value()) % 4

  Size(@a.add(@b).low_bits(2).to_u64() else panic("it has two bits"))
}

// Returns what each player has at the first tie from this score on, leaving out ties below `least`.
pub fn Score.next_tie(self, least: Size) -> Nat {
  claim result.value() == max(least, max(@a.value(), @b.value()))

  if @within(least) is none { @high() } else { Nat.from_u64(u64(least)) }
}
