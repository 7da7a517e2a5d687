// Exact decimal numbers, for scores and for the gains between them. Floats would call two close
// scores a tie, and would report the gain from 0.3 to 0.4 as 0.10000000000000003.
import big
import decimal

// How many digits a number may have on each side of its point. Any printed 64-bit float fits.
const places = 400

pub type Points { units: big.Integer }  // Each unit is 10 to the power of -places.

Points is Equal

pub spec fn Points.value(self) -> Int { @units.value() }

// Reads a number such as 12, -0.5 or 1.5e-7. Returns none for anything else, including NaN.
pub fn Points.read(text: Str) -> Points? {
  written = try decimal.split(text)
  (digits, scale) = written.significant()
  if scale < -places or digits.size + scale > places { return none }
  sign = if written.is_negative { "-" } else { "" }
  zeros = "0".repeat(places + scale)
  units = big.Integer.parse_decimal("{sign}0{digits}{zeros}") else panic("these are all digits")
  Points { units }
}

pub Points is Shown {
  fn text(self) -> Text {
    number = decimal.Unbounded.read("{@units}e-{places}") else panic("that's a number")
    number.text()
  }
}

pub fn Points.is_negative(self) -> Bool {
  claim result == (@value() < 0)

  @units.sign() < 0
}

pub fn Points.exceeds(self, other: Points) -> Bool {
  claim result == (@value() > other.value())

  @units.compare(other.units) > 0
}

pub fn Points.times(self, factor: Int) -> Points {
  claim result.value() == @value() * factor

  Points { units: @units.mul_int(factor) }
}

// Whether higher or lower scores are better.
pub type Goal = maximize | minimize

// The score on a scale where more is always better.
pub spec fn Goal.merit(self, score: Points) -> Int {
  if self is :maximize { score.value() } else { -score.value() }
}

pub fn Goal.prefers(self, score: Points, over: Points) -> Bool {
  claim result == (@merit(score) > @merit(over))

  match self {
    :maximize => score.exceeds(over)
    :minimize => over.exceeds(score)
  }
}

// How much better `to` is than `from`.
pub fn Goal.gain(self, from: Points, to: Points) -> Points {
  claim result.value() == @merit(to) - @merit(from)

  match self {
    :maximize => Points { units: to.units.sub(from.units) }
    :minimize => Points { units: from.units.sub(to.units) }
  }
}
