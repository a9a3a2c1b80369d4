// Decimals as scripts print them, and the tolerance within which two of them match. The arithmetic
// is exact, so the server adds no rounding noise of its own: in floats, 1.1 - 1 is more than 0.1.
part proofs/number

import big { Integer, Nat }
import bytes { Bytes }

// These leave room for any double, even one that's printed without an exponent.
const max_size = 400
const max_exponent = 999

// A decimal as it was written, or else NaN, Inf, -Inf or NA.
pub type Number { text: Text }

pub Number is Shown, FromText {
  is_number = true
  misfit = "must be a decimal"

  fn text(self) -> Text { @text }

  fn read(text: Str) -> Number? {
    if special_value(text) is some(name) { return Number { text: name } }
    _ = try split(text)
    Number { text }
  }
}

pub Number is Equal

pub fn Number.missing() -> Number { Number { text: "NA" } }

// Returns an infinity if it's too large for a float, or is a value such as NaN.
pub fn Number.nearest_float(self) -> F64 { float_of(@text) }

fn float_of(text: Str) -> F64 {
  text.to_float() else if text.starts_with("-") { -F64.infinity() } else { F64.infinity() }
}

// Returns NaN, Inf, -Inf or NA, if it's one of those.
pub fn Number.special(self) -> Str? { special_value(@text) }

// Returns a text that's usually the same for numbers that share their first four digits or so.
pub fn Number.rough(self) -> Text {
  value = @text.to_float() else return @text
  if value == 0 { return "0" }

  // This rounds the float to the first 12 of its 52 bits of fraction.
  "{((value.bits() >> 39) + 1) >> 1}"
}

// Each language has its own spellings.
table special_value(text: Str) -> Str? {
  "NaN" or "nan"                  => "NaN"
  "Inf" or "inf" or "Infinity"    => "Inf"
  "-Inf" or "-inf" or "-Infinity" => "-Inf"
  "NA" or "null" or "."           => "NA"
  else                            => none
}

type Parts { is_negative: Bool, whole: Str, fraction: Str, exponent: Int }

// Whether the text is a sign, the whole digits, a point and a fraction, and an exponent, with
// nothing left over. Only the digits have to be there.
spec fn spells(text: [u8], parts: Parts) -> Bool {
  start = Int(text.starts_with("-") or text.starts_with("+"))
  point = start + parts.whole.size
  has_point = point < text.size and text[point] == '.'
  end = if has_point { point + 1 + parts.fraction.size } else { point }
  parts.is_negative == text.starts_with("-")
    and appears_at(text, parts.whole, start)
    and (if has_point { appears_at(text, parts.fraction, point + 1) } else { parts.fraction == "" })
    and (if end < text.size {
      text[end] is 'e' | 'E' and parsed_int(text[end + 1..]) == parts.exponent
    } else {
      parts.exponent == 0
    })
}

fn split(text: Str) -> Parts? {
  claim if result is some(parts) { spells(text, parts) }

  if text.size > max_size { return none }
  unsigned = text.strip_prefix("-") else text.strip_prefix("+") else text
  (mantissa, exponent_text) = if unsigned.has('E') { unsigned.cut('E') } else { unsigned.cut('e') }
  exponent = if exponent_text is some(written) { try written.to_int() } else { 0 }
  if not (-max_exponent <= exponent <= max_exponent) { return none }

  (whole, after_point) = mantissa.cut('.')
  fraction = after_point else ""
  if whole.is_empty() and fraction.is_empty() { return none }
  if not is_digits(whole) or not is_digits(fraction) { return none }
  Parts { is_negative: text.starts_with("-"), whole, fraction, exponent }
}

fn is_digits(text: Str) -> Bool { text.bytes.all(c => c.is_digit()) }

// Its value is `digits` times ten to the power `exponent`.
type Exact { digits: Integer, exponent: Int }

// Returns none for NaN, the infinities and NA.
fn Number.exact(self) -> Exact? {
  claim (result is none) == (split(@text) is none)
  claim if result is some(number) and split(@text) is some(parts) {
    size = value_of_digits(parts.whole + parts.fraction, 10)
    number.digits.value() == (if parts.is_negative { -size } else { size })
      and number.exponent == parts.exponent - parts.fraction.size
  }

  parts = try split(@text)
  size =
    Nat.parse_decimal("{parts.whole}{parts.fraction}") else panic("`split` has checked the digits")
  Exact {
    digits: Integer.from_sign_and_magnitude(parts.is_negative, size),
    exponent: parts.exponent - parts.fraction.size,
  }
}

// The number as a count of units, each of which is ten to the power `unit`. That's exact if `unit`
// is at most its exponent.
spec fn Exact.in_units(self, unit: Int) -> Int { @digits.value() * big.power(10, @exponent - unit) }

// Returns the digits of both numbers over the same exponent, and that exponent.
fn line_up(a: Exact, b: Exact) -> (Integer, Integer, Int) {
  claim result.2 == min(a.exponent, b.exponent)
  claim result.0.value() == a.in_units(result.2) and result.1.value() == b.in_units(result.2)

  exponent = min(a.exponent, b.exponent)
  ten = Integer.from_int(10)
  a_digits = a.digits.mul(ten.pow(a.exponent - exponent))
  b_digits = b.digits.mul(ten.pow(b.exponent - exponent))
  (a_digits, b_digits, exponent)
}

fn Exact.distance_to(self, other: Exact) -> Exact {
  claim result.exponent == min(@exponent, other.exponent)
  claim result.digits.value()
    == size_of(@in_units(result.exponent) - other.in_units(result.exponent))

  (a, b, exponent) = line_up(self, other)
  Exact { digits: a.sub(b).abs(), exponent }
}

fn Exact.share_of(self, whole: Exact) -> Exact {
  Exact { digits: @digits.mul(whole.digits.abs()), exponent: @exponent + whole.exponent }
}

spec fn is_no_more(a: Exact, b: Exact) -> Bool {
  unit = min(a.exponent, b.exponent)
  a.in_units(unit) <= b.in_units(unit)
}

fn Exact.is_at_most(self, other: Exact) -> Bool {
  claim result == is_no_more(self, other)

  (a, b, _) = line_up(self, other)
  a.compare(b) <= 0
}

// ## Tolerances

pub type Tolerance { pub readonly absolute: Number, pub readonly relative: Number }

pub Tolerance is Bytes

// Returns none unless both bounds are finite, and zero or more.
pub fn Tolerance.of(absolute: Str, relative: Str) -> Tolerance? {
  Tolerance { absolute: try read_bound(absolute), relative: try read_bound(relative) }
}

fn read_bound(text: Str) -> Number? {
  bound = try Number.read(text)
  if (try bound.exact()).digits.sign() < 0 { none } else { bound }
}

pub spec fn Tolerance.is_equal_to(self, other: Tolerance) -> Bool {
  opaque
  are_equal(@absolute, other.absolute) and are_equal(@relative, other.relative)
}

pub fn Tolerance.has_same_value(self, other: Tolerance) -> Bool {
  claim result == @is_equal_to(other)

  @closeness(@absolute, other.absolute) is :equal
    and @closeness(@relative, other.relative) is :equal
}

pub type Closeness = equal | within_tolerance | apart

// Two decimals match if they're no further apart than the absolute bound, or than the relative
// bound times the size of the author's value. NaN, an infinity or NA matches only itself.
pub spec fn Tolerance.allows(self, author: Number, rerun: Number) -> Bool {
  opaque
  are_equal(author, rerun)
    or (author.exact() is some(expected)
      and rerun.exact() is some(actual)
      and @absolute.exact() is some(absolute)
      and @relative.exact() is some(relative)
      and is_within(expected, actual, absolute, relative))
}

// Whether they have the same value, however they're written.
spec fn are_equal(a: Number, b: Number) -> Bool {
  a == b or (a.exact() is some(x) and b.exact() is some(y) and is_same_value(x, y))
}

spec fn is_same_value(a: Exact, b: Exact) -> Bool {
  unit = min(a.exponent, b.exponent)
  a.in_units(unit) == b.in_units(unit)
}

// This counts everything in one unit, which is small enough to leave no fractions.
spec fn is_within(author: Exact, rerun: Exact, absolute: Exact, relative: Exact) -> Bool {
  unit = finest_unit(author, rerun, absolute, relative)
  one = big.power(10, -unit)
  gap = size_of(author.in_units(unit) - rerun.in_units(unit))
  gap <= absolute.in_units(unit)
    or gap * one <= relative.in_units(unit) * size_of(author.in_units(unit))
}

spec fn finest_unit(a: Exact, b: Exact, c: Exact, d: Exact) -> Int {
  min(0, min(min(a.exponent, b.exponent), min(c.exponent, d.exponent)))
}

spec fn size_of(n: Int) -> Int { max(n, -n) }

pub fn Tolerance.closeness(self, author: Number, rerun: Number) -> Closeness {
  claim (result is not :apart) == @allows(author, rerun)
  claim (result is :equal) == are_equal(author, rerun)

  if author == rerun { return :equal }
  expected = author.exact() else return :apart
  actual = rerun.exact() else return :apart
  distance = expected.distance_to(actual)
  if distance.digits.is_zero() { return :equal }

  absolute = @absolute.exact() else panic("a tolerance is finite")
  relative = @relative.exact() else panic("a tolerance is finite")
  share = relative.share_of(expected)
  proof bounds_in_one_unit(expected, actual, absolute, relative, distance, share)
  if distance.is_at_most(absolute) or distance.is_at_most(share) {
    :within_tolerance
  } else {
    :apart
  }
}

// Returns the floats that are nearest to the least and the greatest value that match the author's.
// Rounding keeps numbers in order, so the float of any value that matches is in this range.
pub fn Tolerance.float_range(self, author: Number) -> (F64, F64) {
  expected = author.exact() else return (author.nearest_float(), author.nearest_float())
  absolute = @absolute.exact() else panic("a tolerance is finite")
  share = (@relative.exact() else panic("a tolerance is finite")).share_of(expected)
  (middle, gap, exponent) =
    line_up(expected, if share.is_at_most(absolute) { absolute } else { share })
  (float_of("{middle.sub(gap)}e{exponent}"), float_of("{middle.add(gap)}e{exponent}"))
}
