// Tells in a few nanoseconds that two results don't match, for a search that may try every step of
// one run against every step of the other. It never decides that two results do match.
import ./alignment { Pair }
import ./comparison { Comparison }
import ./summary { Label, Summary }

// What has to be exactly the same: rows, digests and printed digits, counts, texts, and the
// decimals' names along with any value such as NaN. Each list is in the order of its names.
type Shape =
  ((Size?, Text?, Text?, Text?), List<(Label, Int)>, List<(Label, Text)>, List<(Label, Text)>)

// A result's shape by number, and its decimals as floats, in the shape's order.
data Sketch { shape: Size, values: List<F64> }

pub type Sieve {
  absolute: F64,
  relative: F64,
  shapes: Map<Shape, Size> = Map(),
  // A step is sketched when it's first tried.
  author: List<Sketch?>,
  rerun: List<Sketch?>,
  // The decimal that last told two results apart, which usually tells the next two apart as well.
  telling: Size = 0,
}

pub fn Sieve.new(runs: Comparison) -> Sieve {
  Sieve {
    absolute: runs.tolerance.absolute.nearest_float(),
    relative: runs.tolerance.relative.nearest_float(),
    author: List.filled(runs.author.steps.size, none),
    rerun: List.filled(runs.rerun.steps.size, none),
  }
}

pub inline fn Sieve.rules_out(edit self, runs: Comparison, pair: Pair) -> Bool {
  if @author[pair.author] is none {
    @author[pair.author] = sketch(runs.author.steps[pair.author].summary, edit @shapes)
  }

  if @rerun[pair.rerun] is none {
    @rerun[pair.rerun] = sketch(runs.rerun.steps[pair.rerun].summary, edit @shapes)
  }

  author = @author[pair.author] else panic("it was just sketched")
  rerun = @rerun[pair.rerun] else panic("it was just sketched")
  if author.shape != rerun.shape { return true }
  if @telling < author.values.size and @are_apart(author.values[@telling], rerun.values[@telling]) {
    return true
  }

  for i, value in author.values {
    if @are_apart(value, rerun.values[i]) {
      @telling = i
      return true
    }
  }

  false
}

// The margins are wider than all the rounding on the way here, including that of a value too small
// for a float. If the author's value is an infinity, nothing is apart from it.
fn Sieve.are_apart(self, author: F64, rerun: F64) -> Bool {
  size = author.abs() + 1e-290
  distance = (author - rerun.clamp(-F64.max_value(), F64.max_value())).abs()
  gap = distance * (1 - 2e-15) - size * 2e-15
  gap.is_finite() and gap > @absolute and gap > @relative * size
}

fn sketch(result: Summary, edit shapes: Map<Shape, Size>) -> Sketch {
  decimals = by_name(result.decimals)
  shape: Shape = (
    (result.rows, result.members, result.order, result.printed),
    by_name(result.counts),
    by_name(result.texts),
    decimals.map(((name, value)) => (name, Text(value.special() else ""))),
  )

  Sketch {
    shape: shapes.get_or_insert(shape, shapes.size),
    values: decimals.map(((_, value)) => value.nearest_float()),
  }
}

fn by_name<T: Copy>(values: Map<Label, T>) -> List<(Label, T)> {
  values.map((name, value) => (name, value)).sorted_by(((name, _)) => name[..])
}
