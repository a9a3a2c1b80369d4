import ./samples { number_of }

fn closeness(author: Str, rerun: Str, absolute: Str, relative: Str) -> Closeness {
  tolerance = Tolerance.of(absolute, relative) else panic("that's a tolerance")
  tolerance.closeness(number_of(author), number_of(rerun))
}

test "a value is equal to itself, however it's written" {
  expect closeness("0.5", each(".5", "+0.50", "5e-1", "0.05E+01"), "0", "0") == :equal
  expect closeness("0", each("-0", "0.", "0e999"), "0", "0") == :equal
}

test "the bound itself is within the tolerance, and nothing past it is" {
  expect closeness("1", "1.1", "0.1", "0") == :within_tolerance
  expect closeness("1", "1.1000000000000000000000001", "0.1", "0") == :apart
  expect closeness("-200", "-202", "0", "0.01") == :within_tolerance
  expect closeness("-200", "-202.0001", "0", "0.01") == :apart
  expect closeness("1e308", "-1e308", "1e-308", "1.99") == :apart
}

test "the relative bound goes by the author's value, and the two bounds aren't added" {
  expect closeness("100", "50", "0", "0.5") == :within_tolerance
  expect closeness("50", "100", "0", "0.5") == :apart
  expect closeness("0", "1e-999", "0", "1000") == :apart
  expect closeness("100", "101.5", "1", "0.01") == :apart
}

test "a special value matches only itself, whatever the tolerance" {
  specials = ["NaN", "Inf", "-Inf", "NA", "0"]
  author = each(specials)
  rerun = each(specials)
  expect closeness(author, rerun, "1e999", "1e999") == if author == rerun { :equal } else { :apart }
  expect closeness("Infinity", "inf", "0", "0") == :equal
}

test "malformed and oversized numbers are refused" {
  text = each("", "-", "e5", "1e", "1,5", "1.2.3", "--1", " 1", "0x10", "1e1000", "1e2E3", "-.")
  expect Number.read(text) is none
  expect Number.read("1".repeat(400)) is not none and Number.read("1".repeat(401)) is none
}

test "a tolerance is finite, and isn't negative" {
  bound = each("-1e-9", "Inf", "NaN", "NA", "tight")
  expect Tolerance.of(bound, "0") is none and Tolerance.of("0", bound) is none
}

type Places = Int where 0 <= it <= 3
data Sample { digits: i8, places: Places }

fn Sample.written(self) -> Text { "{@digits}e-{@places}" }
fn Sample.thousandths(self) -> Int { Int(@digits) * 10.pow(3 - @places) }

test "closeness matches whole-number arithmetic" (a: Sample, b: Sample, bounds: (Sample, Sample)) {
  (absolute, relative) = bounds
  distance = (a.thousandths() - b.thousandths()).abs()
  is_within = distance <= absolute.thousandths().abs()
    or distance * 1000 <= (relative.thousandths() * a.thousandths()).abs()
  expected: Closeness = if distance == 0 {
    :equal
  } else if is_within {
    :within_tolerance
  } else {
    :apart
  }

  found = closeness(
    a.written(),
    b.written(),
    absolute.written().trim_prefix("-"),
    relative.written().trim_prefix("-"),
  )
  expect found == expected
}
