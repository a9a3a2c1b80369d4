// Pairs each of the author's steps with the same step of a rerun, through loops and extra steps.
//
// Two steps can be partners only if they are namesakes, with the same name and iteration. Namesakes
// whose outputs tell them apart are tied to each other, in whatever order they ran. Where that
// leaves a choice, as in a loop whose turns aren't labeled, the pairs keep both runs' order and
// have the greatest total weight. Of equally good choices, the earliest steps are paired.
import ./number { Tolerance }
import ./places { Pair }
import ./step { Step }
import ./summary { Summary }
import ./ties { are_namesakes, are_tied }

// Whether no step is in two pairs.
spec fn are_disjoint(pairs: [Pair]) -> Bool {
  pairs.all_distinct(pair => pair.author) and pairs.all_distinct(pair => pair.rerun)
}

// Whether the two runs take the same steps and get matching results, for as long as both go on.
pub spec fn are_in_step(author: [Step], rerun: [Step], tolerance: Tolerance) -> Bool {
  every at in 0..min(author.size, rerun.size) {
    are_namesakes(author[at], rerun[at])
      and author[at].inputs == rerun[at].inputs
      and author[at].output == rerun[at].output
      and summary.matches(author[at].summary, rerun[at].summary, tolerance)
  }
}

// The claims about a copy of a run, such as that it agrees in full, are stated for runs that are in
// step. Nothing calls this, but it proves that every copy is one of those.
pub proof fn copy_is_in_step(author: [Step], rerun: [Step], tolerance: Tolerance) {
  require every at in 0..min(author.size, rerun.size) { identical(author[at], rerun[at]) }
  claim are_in_step(author, rerun, tolerance)
}

pub fn align(author: [Step], rerun: [Step], tolerance: Tolerance) -> List<Pair> {
  claim are_disjoint(result)
  claim every pair in result {
    pair.author < author.size
      and pair.rerun < rerun.size
      and are_namesakes(author[pair.author], rerun[pair.rerun])
  }

  claim every at in 0..author.size {
    every other in 0..rerun.size {
      if are_tied(author, at, rerun, other) {
        any pair in result { pair.author == at and pair.rerun == other }
      }
    }
  }

  claim if are_in_step(author, rerun, tolerance) {
    every at in 0..min(author.size, rerun.size) { result.has(Pair { author: at, rerun: at }) }
  }

  (author_names, rerun_names) = mark_runs(author, rerun)
  by_name = pair_in_order(author_names, rerun_names, usual_block_size)
  (author_looks, rerun_looks) = find_looks(author, rerun, by_name, tolerance)
  author_marks = with_looks(author_names, author_looks)
  rerun_marks = with_looks(rerun_names, rerun_looks)
  in_order = pair_in_order(author_marks, rerun_marks, usual_block_size)
  pairs = in_order + pair_moved(author_marks, rerun_marks, in_order)
  prove every pair in pairs {
    every other in 0..rerun.size {
      if are_tied(author, pair.author, rerun, other) { pair.rerun == other }
    }
  }

  pairs
}

// ## Weights

// A step as numbers that are quick to compare. Equal numbers stand for equal things.
data Mark { identity: Int, output: Size, look: Size = 0 }

spec fn are_named_alike(author: [Step], rerun: [Step]) -> Bool {
  every at in 0..min(author.size, rerun.size) {
    are_namesakes(author[at], rerun[at]) and author[at].output == rerun[at].output
  }
}

spec fn are_marked_alike(author: [Mark], rerun: [Mark]) -> Bool {
  every at in 0..min(author.size, rerun.size) { author[at] == rerun[at] }
}

spec fn has_one_identity(author: [Mark], rerun: [Mark], pair: Pair) -> Bool {
  pair.author < author.size
    and pair.rerun < rerun.size
    and author[pair.author].identity == rerun[pair.rerun].identity
}

// Each tied pair gets a negative identity of its own, so its steps can only be paired with each
// other. They stay among the rest, since they show where one loop ends and the next begins.
fn mark_runs(author: [Step], rerun: [Step]) -> (List<Mark>, List<Mark>) {
  claim result.0.size == author.size and result.1.size == rerun.size
  claim every at, it in result.0 { it.identity >= 0 or it.identity == -1 - at }
  claim every other, it in result.1 {
    it.identity >= 0 or are_tied(author, -1 - it.identity, rerun, other)
  }

  claim every at in 0..author.size {
    every other in 0..rerun.size {
      if are_tied(author, at, rerun, other) {
        result.0[at].identity == -1 - at and result.1[other].identity == -1 - at
      }
    }
  }

  claim every at, ours in result.0 {
    every other, theirs in result.1 {
      if ours.identity == theirs.identity { are_namesakes(author[at], rerun[other]) }
    }
  }

  claim if are_named_alike(author, rerun) { are_marked_alike(result.0, result.1) }

  var (author_marks, rerun_marks) = marks_before_ties(author, rerun)
  for at, tie in ties.find(author, rerun) {
    invariant every i, it in author_marks { it.identity >= 0 or it.identity == -1 - i }

    other = tie else continue
    author_marks[at].identity = -1 - at
    rerun_marks[other].identity = -1 - at
  }

  (author_marks, rerun_marks)
}

fn marks_before_ties(author: [Step], rerun: [Step]) -> (List<Mark>, List<Mark>) {
  claim result.0.size == author.size and result.1.size == rerun.size
  claim every it in result.0 { it.identity >= 0 }
  claim every it in result.1 { it.identity >= 0 }
  claim every at, ours in result.0 {
    every other, theirs in result.1 {
      (ours.identity == theirs.identity) == are_namesakes(author[at], rerun[other])
    }
  }

  claim if are_named_alike(author, rerun) { are_marked_alike(result.0, result.1) }

  identities = ids_by(author, rerun, step => (step.name, step.iteration))
  outputs = ids_by(author, rerun, step => step.output)
  var marks =
    List.filled_by(identities.size, i => Mark { identity: identities[i], output: outputs[i] })
  rerun_marks = marks.split_off(author.size)
  (marks, rerun_marks)
}

// Returns a number for how each step's result looks, in each run. Noise can change that, and make a
// turn look more like its neighbor. So steps that are paired by their names alone look the same if
// their results match.
fn find_looks(
  author: [Step],
  rerun: [Step],
  by_name: [Pair],
  tolerance: Tolerance,
) -> (List<Size>, List<Size>) {
  claim result.0.size == author.size and result.1.size == rerun.size
  claim if are_disjoint(by_name) {
    every pair in by_name {
      if summary.matches(author[pair.author].summary, rerun[pair.rerun].summary, tolerance) {
        result.0[pair.author] == result.1[pair.rerun]
      }
    }
  }

  var author_looks = ids_by(author, rerun, step => rough_look(step.summary))
  var rerun_looks = author_looks.split_off(author.size)
  for pair in by_name {
    likeness = summary.likeness(author[pair.author].summary, rerun[pair.rerun].summary, tolerance)
    if likeness is not :different { rerun_looks[pair.rerun] = author_looks[pair.author] }
  }

  (author_looks, rerun_looks)
}

fn with_looks(marks: [Mark], looks: [Size]) -> List<Mark> {
  List.filled_by(marks.size, at => Mark { ..marks[at], look: looks[at] })
}

// Returns a number for each of the author's steps, and then for each of the rerun's.
fn ids_by<K: Key + Copy>(author: [Step], rerun: [Step], key: pure fn(Step) -> K) -> List<Size> {
  claim result.size == author.size + rerun.size
  claim every at, ours in author {
    every other, theirs in rerun {
      (result[at] == result[author.size + other]) == (key(ours) == key(theirs))
    }
  }

  ids_of(author.map(step => key(step)) + rerun.map(step => key(step)))
}

// A key's number is the position where it first appears.
fn ids_of<K: Key + Copy>(keys: [K]) -> List<Size> {
  claim result.size == keys.size
  claim every i in 0..keys.size {
    every j in 0..keys.size { (result[i] == result[j]) == (keys[i] == keys[j]) }
  }

  var first = Map<K, Size>(), ids = List<Size>()
  for at, key in keys {
    invariant ids.size == at
    invariant every seen, id in first { id < at and keys[id] == seen }
    invariant every i, id in ids { first.get(keys[i]) == id }

    ids.push(first.get_or_insert(key, at))
  }

  ids
}

// Results that differ only by noise or ordering usually look the same. This only helps to
// choose partners, and never decides whether they match.
fn rough_look(summary: Summary) -> Text {
  counts = summary.counts.map((name, count) => "{name}={count}")
  texts = summary.texts.map((name, text) => "{name}={text}")
  decimals = summary.decimals.map((name, number) => "{name}={number.rough()}")
  columns = (counts + texts + decimals).sorted().join(" ")
  "{summary.rows else -1} {summary.members else ""} {summary.printed else ""} {columns}"
}

// This is 0 for steps that can't be partners.
fn weight(author: Mark, rerun: Mark) -> i32 {
  if author.identity != rerun.identity { return 0 }
  for_output: i32 = if author.output == rerun.output { 1 } else { 0 }
  for_look: i32 = if author.look == rerun.look { 2 } else { 0 }
  1 + for_output + for_look
}

// ## Steps that kept their order

// Item j of row i is the greatest weight that pairs of `author[i..]` and `rerun[j..]` can have.
type Row = List<i32>

// All the rows for two long runs would take gigabytes. So only one row is kept for each block of
// this many, and the block is worked out again when it's needed.
const usual_block_size = 128

fn pair_in_order(author: [Mark], rerun: [Mark], block_size: Size) -> List<Pair> {
  claim are_disjoint(result)
  claim every pair in result { has_one_identity(author, rerun, pair) }
  claim if are_marked_alike(author, rerun) {
    every at in 0..min(author.size, rerun.size) { result.has(Pair { author: at, rerun: at }) }
  }

  // Most runs begin alike, and no other pairs could outweigh these.
  start = author.common_prefix(rerun).size
  var pairs = List.filled_by(start, at => Pair { author: at, rerun: at })

  blocks = author[start..].chunks(block_size).list()
  rest = rerun[start..]
  var rows_below = List<Row>(), row: Row = List.filled(rest.size + 1, i32(0))
  for block in reverse blocks {
    rows_below.push(row)
    for step in reverse block { row = row_above(row, step, rest) }
  }

  var next = 0
  for index, block in blocks {
    rows = rows_of_block(block, rest, rows_below.pop() else panic("each block has a row below"))
    for i, step in block {
      invariant every pair in pairs {
        pair.author < start + index * block_size + i and pair.rerun < start + next
      }

      invariant are_disjoint(pairs)
      invariant every pair in pairs { has_one_identity(author, rerun, pair) }

      partner = first_best_partner(step, rest, next, rows[i][next], rows[i + 1]) else continue
      pairs.push(Pair { author: start + index * block_size + i, rerun: start + partner })
      next = partner + 1
    }
  }

  pairs
}

fn row_above(below: [i32], step: Mark, rerun: [Mark]) -> Row {
  var row = List.filled(below.size, i32(0)), best: i32 = 0
  for j, other in reverse rerun {
    best = max(best, max(below[j], below[j + 1] + weight(step, other)))
    row[j] = best
  }

  row
}

// Returns a row for each step of the block, and then the row below it.
fn rows_of_block(block: [Mark], rerun: [Mark], take below: Row) -> List<Row> {
  var rows: List<Row> = [below]
  for step in reverse block { rows.push(row_above(rows[rows.size - 1], step, rerun)) }
  rows.reverse()
  rows
}

// Returns the first partner, from `from` on, with which the total weight can still reach `best`.
fn first_best_partner(step: Mark, rerun: [Mark], from: Size, best: i32, below: [i32]) -> Size? {
  claim if result is some(j) {
    from <= j < rerun.size and rerun[j].identity == step.identity
  }

  for j in from..rerun.size {
    gain = weight(step, rerun[j])
    if gain > 0 and gain + below[j + 1] == best { return j }
  }

  none
}

// ## Steps that moved

// If both runs have steps of some identity but none of them is paired, they ran at another time, as
// when a loop lists its files in another order. They're paired first with first.
fn pair_moved(author: [Mark], rerun: [Mark], in_order: [Pair]) -> List<Pair> {
  claim are_disjoint(result)
  claim every pair in result { has_one_identity(author, rerun, pair) }
  claim every pair in result {
    every other in in_order {
      author[other.author].identity != author[pair.author].identity
    }
  }

  claim every step in author {
    if rerun.any(other => other.identity == step.identity) {
      any pair in in_order + result { author[pair.author].identity == step.identity }
    }
  }

  paired = Set.of(in_order.map(pair => author[pair.author].identity))
  var waiting = Map<Int, List<Size>>(), pairs = List<Pair>()
  for at, step in reverse rerun {
    invariant every identity, candidates in waiting {
      not paired.has(identity)
        and candidates.all_distinct(it => it)
        and every it in candidates { at <= it < rerun.size and rerun[it].identity == identity }
    }

    invariant every later in at..rerun.size {
      paired.has(rerun[later].identity)
        or (waiting.get(rerun[later].identity) is some(it) and it.size > 0)
    }

    if not paired.has(step.identity) { waiting.get_or_insert(step.identity, []).push(at) }
  }

  for at, step in author {
    invariant every identity, left in waiting {
      not paired.has(identity) and left.all_distinct(it => it) and every it in left {
        it < rerun.size
          and rerun[it].identity == identity
          and every pair in pairs { pair.rerun != it }
      }
    }

    invariant are_disjoint(pairs)
    invariant every pair in pairs {
      pair.author < at
        and has_one_identity(author, rerun, pair)
        and not paired.has(author[pair.author].identity)
    }

    invariant every other in rerun {
      paired.has(other.identity)
        or (waiting.get(other.identity) is some(it) and it.size > 0)
        or any pair in pairs { author[pair.author].identity == other.identity }
    }

    invariant every done in author[..at] {
      if rerun.any(other => other.identity == done.identity) {
        paired.has(done.identity)
          or any pair in pairs { author[pair.author].identity == done.identity }
      }
    }

    edit candidates = waiting.get(step.identity) else continue
    pairs.push(Pair { author: at, rerun: candidates.pop() else continue })
  }

  pairs
}
