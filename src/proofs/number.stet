// Lemmas about changing the unit in which decimals are counted.
part of number

// The code lines up two numbers at a time, and that comes to the same as one unit for all.
proof fn bounds_in_one_unit(
  author: Exact,
  rerun: Exact,
  absolute: Exact,
  relative: Exact,
  distance: Exact,
  share: Exact,
) {
  require distance.exponent == min(author.exponent, rerun.exponent)
  require distance.digits.value()
    == size_of(author.in_units(distance.exponent) - rerun.in_units(distance.exponent))
  require share.exponent == relative.exponent + author.exponent
  require share.digits.value() == relative.digits.value() * size_of(author.digits.value())
  claim is_within(author, rerun, absolute, relative)
    == (is_no_more(distance, absolute) or is_no_more(distance, share))

  unit = finest_unit(author, rerun, absolute, relative)
  distance_in_any_unit(author, rerun, distance, unit)
  compares_in_any_unit(distance, absolute, unit)

  // A product of two counts is a count of the unit's square.
  product_in_square_units(relative, author, share, unit)
  changes_unit(distance, unit, 2 * unit)
  compares_in_any_unit(distance, share, 2 * unit)
}

proof fn changes_unit(number: Exact, unit: Int, finer: Int) {
  require finer <= unit <= number.exponent
  claim number.in_units(finer) == number.in_units(unit) * big.power(10, unit - finer)

  big.exponents_add(10, number.exponent - unit, unit - finer)
}

proof fn compares_in_any_unit(a: Exact, b: Exact, unit: Int) {
  require unit <= a.exponent, unit <= b.exponent
  claim is_no_more(a, b) == (a.in_units(unit) <= b.in_units(unit))

  changes_unit(a, min(a.exponent, b.exponent), unit)
  changes_unit(b, min(a.exponent, b.exponent), unit)
}

proof fn distance_in_any_unit(a: Exact, b: Exact, distance: Exact, unit: Int) {
  require unit <= distance.exponent == min(a.exponent, b.exponent)
  require distance.digits.value()
    == size_of(a.in_units(distance.exponent) - b.in_units(distance.exponent))
  claim distance.in_units(unit) == size_of(a.in_units(unit) - b.in_units(unit))

  changes_unit(a, distance.exponent, unit)
  changes_unit(b, distance.exponent, unit)
}

proof fn product_in_square_units(a: Exact, b: Exact, product: Exact, unit: Int) {
  require unit <= a.exponent, unit <= b.exponent
  require product.exponent == a.exponent + b.exponent
  require product.digits.value() == a.digits.value() * size_of(b.digits.value())
  claim product.in_units(2 * unit) == a.in_units(unit) * size_of(b.in_units(unit))

  big.exponents_add(10, a.exponent - unit, b.exponent - unit)
}
