import ./samples
import ./step

fn one_percent() -> Tolerance { Tolerance.of("0", "0.01") else panic("that's a tolerance") }

fn summary_of(fields: Str) -> Summary { step.parse("\{\"name\":\"x\",{fields}}").summary }

fn kinds(author: Str, rerun: Str) -> List<Kind> {
  between(summary_of(author), summary_of(rerun), one_percent()).map(change => change.kind)
}

test "lost rows, other rows and changed ordering are told apart" {
  author = `"rows":1000,"members":"m","order":"o"`
  expect kinds(author, author) == []
  expect kinds(author, `"rows":999,"members":"x","order":"x"`) == [:lost_rows]
  expect kinds(author, `"rows":1001,"members":"x","order":"x"`) == [:added_rows]
  expect kinds(author, `"rows":1000,"members":"x","order":"x"`) == [:other_rows]
  expect kinds(author, `"rows":1000,"members":"m","order":"x"`) == [:ordering]
}

test "a field is left out only after one that both runs sent, and that differs" {
  var author = Summary {}, rerun = Summary {}, expected = Set<Text>(), is_settled = false
  for field in [Field.rows, :members, :order] {
    (before, after) = (each<Choice?>(none, 0), each<Choice?>(none, 0, 1))
    if before is some(choice) {
      author.apply(Setting { field, is_first_column: true, choice })
    }

    if after is some(choice) {
      rerun.apply(Setting { field, is_first_column: true, choice })
    }

    if before == after or is_settled { continue }

    expected.add(field.name)
    is_settled = before is not none and after is not none
  }

  for found in [between(author, rerun, one_percent()), between(rerun, author, one_percent())] {
    expect Set.of(found.map(change => change.subject)) == expected
    expect found.any(change => change.kind is not :one_sided) == is_settled
    if is_settled { expect found[0].kind is not :one_sided }
  }
}

test "the tolerance applies to decimals, and to nothing else" {
  expect kinds(`"decimals":{"a":1000}`, `"decimals":{"a":1000.0}`) == []
  expect kinds(`"decimals":{"a":1000}`, `"decimals":{"a":1001}`) == [:noise]
  expect kinds(`"decimals":{"a":1000}`, `"decimals":{"a":1011}`) == [:value]
  expect kinds(`"counts":{"a":1000}`, `"counts":{"a":1001}`) == [:count]
  expect kinds(`"texts":{"a":"1000"}`, `"texts":{"a":"1000.0"}`) == [:text]
  expect kinds(`"texts":{"a":"NY"}`, each(`"texts":{"a":"ny"}`, `"texts":{"a":"NY "}`)) == [:text]
  expect kinds(`"printed":"0.120"`, `"printed":"0.12"`) == [:printed_digits]
}

test "a summary that only one run reports is a change, but the order of summaries isn't" {
  both = each(`"rows":1,"decimals":{"a":1}`, `"rows":1,"counts":{"a":1}`, `"rows":1,"order":"o"`)
  expect kinds(both, `"rows":1`) == [:one_sided] and kinds(`"rows":1`, both) == [:one_sided]
  expect kinds(`"counts":{"a":1,"b":2}`, `"counts":{"b":2,"a":1}`) == []
}

// There are few choices, so that two generated summaries are often alike.
type Choice = Int where 0 <= it <= 2
type Field = rows | members | order | printed | count | text | decimal
data Setting { field: Field, is_first_column: Bool, choice: Choice }

fn Summary.apply(edit self, setting: Setting) {
  name: Label = if setting.is_first_column { "a" } else { "b" }
  text = ["100", "100.5", "200"][setting.choice]
  match setting.field {
    :rows => @rows = setting.choice
    :members => @members = text
    :order => @order = text
    :printed => @printed = text
    :count => @counts[name] = setting.choice
    :text => @texts[name] = text
    :decimal => @decimals[name] = samples.number_of(text)
  }
}

test "the changes explain the likeness" (common: List<Setting>, left: Setting?, right: Setting?) {
  var author = Summary {}
  for setting in common { author.apply(setting) }
  var rerun = copy author
  if left is some(setting) { author.apply(setting) }
  if right is some(setting) { rerun.apply(setting) }

  found = between(author, rerun, one_percent())
  match summary.likeness(author, rerun, one_percent()) {
    :same => expect found.is_empty()
    :noisy => expect not found.is_empty() and found.all(change => change.kind is :noise)
    :different => expect found.any(change => change.kind is not :noise)
  }
}
