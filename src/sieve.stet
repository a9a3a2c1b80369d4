// Tells in a few nanoseconds that two results don't match, for a search that may try every step of
// one run against every step of the other. It never decides that two results do match.
import ./comparison { Comparison }
import ./number { Number }
import ./places { Pair }
import ./summary { Label, Summary }

// What has to be exactly the same: rows, digests and printed digits, counts, texts, and the
// decimals' names along with any value such as NaN. Each list is in the order of its names.
type Shape =
  ((Size?, Text?, Text?, Text?), List<(Label, Int)>, List<(Label, Text)>, List<(Label, Text)>)

// A result's shape by number, and what floats can say of its decimals, in the shape's order.
data Sketch<T> { shape: Size, decimals: List<T> }

pub type Sieve {
  shapes: Map<Shape, Size> = Map(),
  // A step is sketched when it's first tried. The author's decimals are the ranges that match them.
  author: List<Sketch<(F64, F64)>?>,
  rerun: List<Sketch<F64>?>,
  // The decimal that last told two results apart, which usually tells the next two apart as well.
  telling: Size = 0,
}

pub fn Sieve.new(runs: Comparison) -> Sieve {
  Sieve {
    author: List.filled(runs.author.steps.size, none),
    rerun: List.filled(runs.rerun.steps.size, none),
  }
}

pub inline fn Sieve.rules_out(edit self, runs: Comparison, pair: Pair) -> Bool {
  if @author[pair.author] is none {
    result = runs.author.steps[pair.author].summary
    @author[pair.author] = sketch(result, edit @shapes, it => runs.tolerance.float_range(it))
  }

  if @rerun[pair.rerun] is none {
    result = runs.rerun.steps[pair.rerun].summary
    @rerun[pair.rerun] = sketch(result, edit @shapes, it => it.nearest_float())
  }

  author = @author[pair.author] else panic("it was just sketched")
  rerun = @rerun[pair.rerun] else panic("it was just sketched")
  if author.shape != rerun.shape { return true }

  (ranges, values) = (author.decimals, rerun.decimals)
  if @telling < values.size and is_outside(values[@telling], ranges[@telling]) { return true }
  for i, value in values {
    if is_outside(value, ranges[i]) {
      @telling = i
      return true
    }
  }

  false
}

fn is_outside(value: F64, range: (F64, F64)) -> Bool { value < range.0 or value > range.1 }

fn sketch<T: Owned>(
  result: Summary,
  edit shapes: Map<Shape, Size>,
  round: fn(Number) -> T,
) -> Sketch<T> {
  decimals = by_name(result.decimals)
  shape: Shape = (
    (result.rows, result.members, result.order, result.printed),
    by_name(result.counts),
    by_name(result.texts),
    decimals.map(((name, value)) => (name, Text(value.special() else ""))),
  )

  Sketch {
    shape: shapes.get_or_insert(shape, shapes.size),
    decimals: decimals.map(((_, value)) => round(value)),
  }
}

fn by_name<T: Copy>(values: Map<Label, T>) -> List<(Label, T)> {
  values.map((name, value) => (name, value)).sorted_by(((name, _)) => name[..])
}
