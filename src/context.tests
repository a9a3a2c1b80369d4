import ./places { Side }
import ./samples { compare, plain_page, report_text }

// ## Earlier

test "an origin behind an earlier difference says so" {
  found = report_text("a mean=1; b(a) rows=5; c(b) mean=1", "a mean=2; b(a) rows=5; c(b) mean=2")
  expect found.contains(
    `Earlier: its inputs match, but are computed from step 1 "a", which differs`
  )
}

test "an origin behind an extra step's difference says so" {
  found = report_text(
    "load>d rows=9; fit(d) rows=1; t1(fit) printed=1",
    "load>d rows=9; drop(d)>d rows=8; fit(d) rows=1; t1(fit) printed=2",
  )
  expect found.contains(`are computed from the rerun's step 2 "drop", which differs`)
}

// A step in a chain, which hands on what it read unless it adds noise or a difference.
type Link = both | extra(Side) | noisy(Side) | different(Side)
type Chain = List<Link> where it.size <= 6

fn chain_script(chain: Chain, side: Side, printed: Int) -> Text {
  var script = "load>d mean=1;", mean = "1"
  for i, link in chain {
    match link {
      :both => mean = "1"
      :extra(owner) | :noisy(owner) | :different(owner) if owner != side => continue
      :extra(_) => {}
      :noisy(_) => mean = "{mean.cut('.').0}.00{1 + Int(side)}"
      :different(_) => mean = "{i + 2}"
    }

    script.add("s{i}(d)>d mean={mean};")
  }

  "{script} count(d) rows=1; t1(count) printed={printed}"
}

test "a changed figure's origin names the first trouble before it" (chain: Chain) {
  lines = plain_page(compare(chain_script(chain, :author, 1), chain_script(chain, :rerun, 2)), 1)
  figure = lines.find_last_where(line => line.starts_with("Difference")) else panic("t1 differs")
  hints = lines[figure..].filter(line => line.starts_with("  Earlier:"))

  earlier = hints.first_where(hint => hint.ends_with("which differs"))
  if lines[..figure].first_where(line => line.starts_with("Difference")) is some(first) {
    step = first.cut_text(" at ").1 else panic("a heading names its step")
    expect earlier?.ends_with("from {step}, which differs") == true
  } else {
    expect earlier is none
  }

  if chain.first_where(link => link is :noisy(_) | :different(_)) is some(:noisy(_)) {
    expect hints.any(hint => hint.contains("rounding noise"))
  }

  if not chain.any(link => link is :noisy(_)) {
    expect not hints.any(hint => hint.contains("rounding noise"))
  }
}

// ## Later

test "changed ordering stays the origin when it leads to lost rows" {
  found = report_text(
    "merge order=a; dedupe(merge) rows=5; fit(dedupe) rows=5 mean=1",
    "merge order=b; dedupe(merge) rows=4; fit(dedupe) rows=4 mean=2",
  )
  expect found.ends_with("""
    Difference 1 of 1: changed ordering at step 1 "merge"
      Origin: step 1 "merge", which is the rerun's step 1
        changed ordering: order "a" -> "b"
      Later: lost rows at step 2 "dedupe"
      Later: beyond tolerance at step 3 "fit"
      Reaches 0 published figures
    """)
}

test "Later lines stop at a step that matches, even a copy that only one run has" {
  author = "load>d rows=100; clean(d)>d rows=90; fit(d) mean=1"
  padded = "load>d rows=100; tidy(d)>d rows=90; pad(d)>d rows=100"
  origin = `Difference 1 of 1: extra work at the rerun's step 3 "pad"`

  direct = report_text(author, "{padded}; fit(d) mean=2")
  expect direct.contains(origin) and direct.contains(`Later: beyond tolerance at step 3 "fit"`)

  // The copy has as many rows as its counterpart, "load".
  copied = report_text(author, "{padded}; copy(d)>d rows=100; fit(d) mean=2")
  expect copied.contains(origin) and not copied.contains("Later")
}
