import ./number { Tolerance }
import ./samples { Few, number_of }
import ./step { Step }

fn compare(author: Summary, rerun: Summary, tolerance: Tolerance) -> Comparison {
  runs = [author, rerun].map(summary => {
    samples.ended([Step { name: "x", iteration: none, inputs: [], output: "x", summary }])
  })

  Comparison(runs[0], runs[1], tolerance)
}

fn is_ruled_out(runs: Comparison) -> Bool {
  var sieve = Sieve(runs)
  sieve.rules_out(runs, Pair { author: 0, rerun: 0 })
}

fn is_match(runs: Comparison) -> Bool { runs.author_standings[0].likeness is not :different }

fn decimals(author: Str, rerun: Str, absolute: Str, relative: Str) -> Comparison {
  results = [author, rerun].map(it => Summary { decimals: Map.of_pairs([("b", number_of(it))]) })
  compare(results[0], results[1], Tolerance.of(absolute, relative) else panic("that's a tolerance"))
}

test "a match isn't ruled out, whatever floats make of it" {
  for runs in [
    decimals("1", "1.1", "0.1", "0"),
    decimals("0", "-0.0e5", "0", "0"),
    decimals("1e-400", "1e-100", "0", "1e300"),
    decimals("1e308", "-1e308", "0", "2"),
    decimals("1e308", "1e400", "1e400", "0"),
    decimals("1e999", "1", "0", "1"),
    decimals("1e999", "-1e999", "0", "2"),
    decimals("-1.7e308", "-1.8e308", "1e307", "0"),
    decimals("Inf", "Infinity", "0", "0"),
  ] {
    expect is_match(runs) and not is_ruled_out(runs)
  }
}

test "a rerun can't slow the search with values that are too large for a float" {
  expect is_ruled_out(decimals("1", each("1e999", "-1e999"), "0.01", "0.01"))
}

test "a decimal that's only one float too far is ruled out" {
  expect is_ruled_out(decimals("1", each("1.0000000000000002", "0.9999999999999999"), "0", "0"))
  expect is_ruled_out(decimals("1", "1.0100000000000002", "0.01", "0"))
}

type Exponent = Int where -345 <= it <= 310

test "a decimal that's right on either bound isn't ruled out" (
  digits: i32,
  gap: u16,
  exponent: Exponent,
) {
  scale = each(1, 1_000_000_007)
  (author, bound) = (Int(digits) * scale, Int(gap))
  sign = each(-1, 1)
  by_absolute =
    decimals("{author}e{exponent}", "{author + sign * bound}e{exponent}", "{bound}e{exponent}", "0")
  expect is_match(by_absolute) and not is_ruled_out(by_absolute)

  moved = i128(author) * (1000 + sign * bound)
  by_relative = decimals("{author}e{exponent}", "{moved}e{exponent - 3}", "0", "{bound}e-3")
  expect is_match(by_relative) and not is_ruled_out(by_relative)
}

type Part = rows | members | order | printed | count | text | decimal | special
type Parts = List<(Part, Few, Few)> where it.size <= 5

fn summary_of(parts: [(Part, Few, Few)]) -> Summary {
  var result = Summary {}
  for (part, name, value) in parts {
    match part {
      :rows => result.rows = value
      :members => result.members = "{value}"
      :order => result.order = "{value}"
      :printed => result.printed = "{value}"
      :count => result.counts["{name}"] = value
      :text => result.texts["{name}"] = "{value}"
      :decimal => result.decimals["{name}"] = number_of("{name}.0{value}")
      :special => result.decimals["{name}"] = number_of(["NaN", "Inf", "NA"][value])
    }
  }

  result
}

test "everyday results are ruled out exactly if they differ, in whatever order they're listed" (
  parts: Parts,
  more: (Part, Few, Few)?,
) {
  rerun = parts.reversed() + [more].filter_map(it => it)
  runs = compare(summary_of(parts), summary_of(rerun), samples.tolerance())
  expect is_ruled_out(runs) == not is_match(runs)
}
