// Lists what changed between two results, and tells the kinds of change apart.
import ./number { Number, Tolerance }
import ./quoting { quote }
import ./summary { Label, Summary }

pub table Kind   | title: Str {
  lost_rows      | "lost rows"
  added_rows     | "added rows"
  other_rows     | "different rows"
  ordering       | "changed ordering"
  count          | "changed count"
  text           | "changed text"
  value          | "beyond tolerance"
  printed_digits | "changed printed digits"
  one_sided      | "reported by one run only"
  noise          | "rounding noise"
}

// The subject and the values are ready to show, with any text from a script in quotes.
pub data Change { kind: Kind, subject: Text, author: Text?, rerun: Text? }

// Whether both runs sent a field, with different values.
spec fn clash<T: Exact>(author: T?, rerun: T?) -> Bool {
  author is some(before) and rerun is some(after) and before != after
}

// The changes come in the order of their kinds.
pub fn between(author: Summary, rerun: Summary, tolerance: Tolerance) -> List<Change> {
  // A digest that differs is listed, unless a field before it that both runs sent differs too.
  claim (any change in result { change.kind is :other_rows })
    == (clash(author.members, rerun.members) and not clash(author.rows, rerun.rows))
  claim (any change in result { change.kind is :ordering })
    == (clash(author.order, rerun.order)
      and not clash(author.members, rerun.members)
      and not clash(author.rows, rerun.rows))

  var found = row_changes(author, rerun)
  found += exact_change(:printed_digits, "printed", author.printed, rerun.printed, quote)
  for name in names_in(author.counts, rerun.counts) {
    (before, after) = (author.counts.get(name), rerun.counts.get(name))
    found += exact_change(:count, quote(name), before, after, digits)
  }

  for name in names_in(author.texts, rerun.texts) {
    (before, after) = (author.texts.get(name), rerun.texts.get(name))
    found += exact_change(:text, quote(name), before, after, quote)
  }

  for name in names_in(author.decimals, rerun.decimals) {
    found += decimal_change(name, author.decimals.get(name), rerun.decimals.get(name), tolerance)
  }

  found.sorted_by(change => Int(change.kind))
}

// Losing a row changes both digests, and replacing one changes the order's. So the first of the
// three that both runs sent, and that differs, says what happened, and those after it are left out.
fn row_changes(author: Summary, rerun: Summary) -> List<Change> {
  claim result.is_empty()
    == (author.rows == rerun.rows
      and author.members == rerun.members
      and author.order == rerun.order)
  claim every change in result {
    change.kind is not :noise
      and (change.kind is :lost_rows)
        == (author.rows is some(before) and rerun.rows is some(after) and after < before)
  }

  kind: Kind = if (author.rows, rerun.rows) is (some(before), some(after)) and after < before {
    :lost_rows
  } else {
    :added_rows
  }

  var found = exact_change(kind, "rows", author.rows, rerun.rows, digits)
  if found.all(change => change.kind is :one_sided) {
    found += exact_change(:other_rows, "members", author.members, rerun.members, quote)
  }

  if found.all(change => change.kind is :one_sided) {
    found += exact_change(:ordering, "order", author.order, rerun.order, quote)
  }

  found
}

// Returns one change, or none if the values are the same.
fn exact_change<T: Equal>(
  kind: Kind,
  subject: Str,
  author: T?,
  rerun: T?,
  show: pure fn(T) -> Text,
) -> List<Change> {
  claim result.size == Int(author != rerun)
  claim every change in result {
    change.kind == if clash(author, rerun) { kind } else { Kind.one_sided }
  }

  if author == rerun { return [] }
  change = Change {
    kind: if author is none or rerun is none { :one_sided } else { kind },
    subject,
    author: author.map(it => show(it)),
    rerun: rerun.map(it => show(it)),
  }

  [change]
}

fn decimal_change(
  name: Label,
  author: Number?,
  rerun: Number?,
  tolerance: Tolerance,
) -> List<Change> {
  kind: Kind = match (author, rerun) {
    (some(before), some(after)) => match tolerance.closeness(before, after) {
      :equal => return []
      :within_tolerance => :noise
      :apart => :value
    }
    else => :one_sided
  }

  [Change { kind, subject: quote(name), author: written(author), rerun: written(rerun) }]
}

fn names_in<T>(author: Map<Label, T>, rerun: Map<Label, T>) -> List<Label> {
  author.keys() + rerun.keys().filter(name => not author.has(name))
}

fn digits(count: Int) -> Text { "{count}" }
fn written(number: Number?) -> Text? { "{try number}" }
