import ./samples { accepted, drawn, figure, terms }

test "an acceptance is in force under the same author's run and a tolerance of the same value" {
  acceptance = accepted(drawn)
  expect acceptance.is_in_force(terms("a", each("0.01", "1e-2", ".0100"), each("0", "0.0", "-0e9")))
  expect not acceptance.is_in_force(
    each(
      terms("a2", "0.01", "0"),
      terms("a", "0.02", "0"),
      terms("a", "0.010000000000000000000000001", "0"),
      terms("a", "0.01", "1e-999"),
      terms("a", "0", "0.01"),
    )
  )
  expect not Acceptance { ..acceptance, withdrawn_by: "max" }.is_in_force(acceptance.terms)
}

test "an acceptance says what it covers, who made it, how it stands and why" {
  (same, other) = (terms("a", "0.01", "0"), terms("a", "1", "0"))
  expect accepted(drawn).describe(same) == `beyond tolerance at "draw", by "eve", in force: "Seed"`
  expect accepted(figure(6)).describe(other) == `figure at step 6, by "eve", suspended: "Seed"`

  withdrawn = Acceptance { ..accepted(:difference(:extra_work, "drop")), withdrawn_by: "max" }
  expect withdrawn.describe(each(same, other))
    == `extra work at "drop", by "eve", withdrawn by "max": "Seed"`
}

test "whatever an editor or a script wrote, an acceptance is safe to show" (
  acceptance: Acceptance,
) {
  expect not acceptance.describe(acceptance.terms).char_list().any(c => c.is_unsafe_to_print())
}
