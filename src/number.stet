// Decimal numbers of any size, with exact arithmetic.
//
// With floats, a change from 0.1 to 0.4 degrees would be past a limit of 0.3. The built-in Decimal
// has too few digits to hold both a weak coupling and a correlator's raw count.
import big
import system

const places = 30
const max_exponent = 999

// `units` counts steps of 10^-places.
pub data Number { units: big.Integer }

// How many units make 1.
pub const one: big.Integer = power_of_ten(places)

// The number as a count of units, for claims.
pub spec fn Number.value(self) -> Int { @units.value() }

fn power_of_ten(exponent: Size) -> big.Integer { big.Integer.from_int(10).pow(exponent) }

// Returns `digits` times 10^`exponent`, rounded to a whole number.
fn shift(digits: big.Integer, exponent: Int) -> big.Integer {
  claim if exponent >= 0 { result.value() == digits.value() * big.power(10, exponent) }

  if exponent >= 0 { return digits.mul(power_of_ten(exponent)) }
  digits.div_rounded(power_of_ten(-exponent), :half_even) else panic("a power of ten isn't 0")
}

// Reads a number such as -12, .5 or 6.1e-17, and rounds it to `places`.
fn parse(text: Str) -> Number? {
  lowered = text.lower_ascii()
  (mantissa, exponent_text) = lowered.cut('e')
  exponent = try (exponent_text else "0").to_int()
  if not (-max_exponent <= exponent <= max_exponent) { return none }

  (whole, after_point) = mantissa.cut('.')
  fraction = after_point else ""
  if not fraction.bytes.all(byte => byte.is_digit()) { return none }

  digits = try big.Integer.parse_decimal("{whole}{fraction}", max_digits: system.no_limit)
  Number { units: shift(digits, places + exponent - fraction.size) }
}

// Writes every digit, with no exponent, and with trailing zeros only to fill `min_places`.
pub fn Number.format(self, min_places: Size = 0) -> Text {
  digits = @units.abs().decimal().pad_start(places + 1, '0')
  point = digits.size - places
  sign = if @is_negative() { "-" } else { "" }
  var text = "{sign}{digits[..point]}.{digits[point..]}"
  for _ in min_places..places {
    if not text.ends_with("0") { break }
    _ = text.pop()
  }

  text.trim_suffix(".")
}

pub Number is Shown, FromText {
  misfit = "must be a number"

  fn text(self) -> Text { @format() }
  fn read(text: Str) -> Number? { parse(text) }
}

pub fn Number.is_negative(self) -> Bool {
  claim result == (@value() < 0)

  @units.sign() < 0
}

pub fn Number.whole(count: Int) -> Number {
  claim result.value() == count * one.value()

  Number { units: one.mul_int(count) }
}

pub fn Number.is_above(self, other: Number) -> Bool {
  claim result == (@value() > other.value())

  @units.compare(other.units) > 0
}

pub fn Number.abs(self) -> Number {
  claim result.value() == max(@value(), -@value())

  Number { units: @units.abs() }
}

pub fn Number.minus(self, other: Number) -> Number {
  claim result.value() == @value() - other.value()

  Number { units: @units.sub(other.units) }
}

// Returns what's left after taking away a whole multiple of `divisor`. It's never negative.
pub fn Number.floor_mod(self, divisor: Number) -> Number {
  proved require divisor.value() > 0
  claim result.value() == @value().floor_mod(divisor.value())

  division = @units.div_rem_floor(divisor.units) else panic("the divisor is above 0")
  Number { units: division.remainder }
}

// Returns whether this number is more than `factor` times `other`. Nothing is rounded.
pub fn Number.is_above_product(self, factor: Number, other: Number) -> Bool {
  claim result == (@value() * one.value() > factor.value() * other.value())

  @units.mul(one).compare(factor.units.mul(other.units)) > 0
}

// How many units make 1 in a given decimal place.
pub spec fn place_value(place: Int) -> Int { big.power(10, places - place) }

// Whether `rounded` is the multiple of `step` that's nearest to `exact`, or the one further from
// zero if two are as near.
pub spec fn is_nearest(rounded: Int, exact: Int, step: Int) -> Bool {
  outward = if exact < 0 { exact - rounded } else { rounded - exact }
  step > 0 and rounded % step == 0 and -step < 2 * outward <= step
}

// Returns the nearest number with `kept_places` decimal places. A tie goes away from zero.
pub fn Number.rounded(self, kept_places: Size) -> Number {
  require kept_places <= places
  claim is_nearest(result.value(), @value(), place_value(kept_places))

  step = power_of_ten(places - kept_places)
  steps = @units.div_rounded(step, :half_up) else panic("a power of ten isn't 0")
  Number { units: steps.mul(step) }
}

// Returns the quotient, rounded to `kept_places` decimal places, or none if `divisor` is 0.
pub fn Number.divided_by(self, divisor: Number, kept_places: Size) -> Number? {
  require kept_places <= places
  claim (result is none) == (divisor.value() == 0)

  // It's off by at most half of the last place that's kept.
  claim if result is some(quotient) and divisor.value() > 0 {
    error = quotient.value() * divisor.value() - @value() * one.value()
    2 * max(error, -error) <= big.power(10, places - kept_places) * divisor.value()
  }

  digits = try shift(@units, kept_places).div_rounded(divisor.units, :half_even)

  // `digits` is within a half of the true quotient, and the shift multiplies both by `step`.
  proof big.exponents_add(10, kept_places, places - kept_places)
  spec scale = big.power(10, kept_places)
  spec step = big.power(10, places - kept_places)
  spec off = digits.value() * divisor.value() - @value() * scale
  prove if divisor.value() > 0 {
    -divisor.value() * step <= 2 * off * step <= divisor.value() * step
  }

  Number { units: shift(digits, places - kept_places) }
}
