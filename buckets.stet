// Summarizes the newest values of a stream in buckets that grow larger with age.
//
// A bucket is stored as the marks at its two ends. So the count and the sum between any two marks
// take one subtraction each, and removing a mark merges the buckets on either side of it. A lowest
// or a highest value can't be subtracted, so each bucket has a tally for its spread as well.

import ./runs { Run }
import ./spreads { Spread, Tally }

// Each bucket holds a power of two values, and at most this many buckets hold the same number. It's
// the M of the ADWIN paper, with the value that its authors used.
const max_per_width = 5

// A place between two values, with the count and the sum of all the values that came before it.
// The limit on the sum shows that adding a value to it can't overflow.
type Mark { position: Int, sum: i128 }
  where position >= 0, i128(position) * Int.min_value() <= sum <= i128(position) * Int.max_value()

// Bucket i lies between marks i and i + 1 and has tally i, and bucket 0 is the oldest. `stream` is
// every value that was ever pushed, and takes no memory.
pub type Buckets {
  marks: List<Mark>,
  tallies: List<Tally>,
  pub readonly stream: ProofOnly<List<Int>>,
}
  claim are_exact(@marks, @stream)
  claim are_tallied(@marks, @tallies, @stream)
  claim @marks.size > 1 or @stream.size == 0
  claim sums_fit(@marks)
  claim widen_with_age(@marks)
  claim widen_slowly(@marks)
  claim every bucket in 0..@marks.size - 1 { not is_crowded(@marks, bucket) }

pub fn Buckets.new() -> Buckets {
  claim result.stream.size == 0 and result.size() == 0

  Buckets { marks: [Mark { position: 0, sum: 0 }], tallies: [], stream: proof_only([]) }
}

// The number of buckets.
pub fn Buckets.size(self) -> Int { @marks.size - 1 }

// There are at most 5 buckets for each binary digit of the count.
pub proof fn size_is_logarithmic(buckets: Buckets) {
  claim if buckets.size() > 0 { 1 << ((buckets.size() - 1) / 5) <= buckets.count() }

  if buckets.size() > 0 { widths_double(buckets, 0) }
}

proof fn widths_double(buckets: Buckets, bucket: Int) {
  require 0 <= bucket < buckets.size()

  claim width(buckets.marks, bucket) >= 1 << ((buckets.size() - 1 - bucket) / max_per_width)
  decreases buckets.size() - bucket

  if bucket + max_per_width < buckets.size() { widths_double(buckets, bucket + max_per_width) }
}

// The position in the stream of the oldest value that's still held.
pub fn Buckets.start(self) -> Int { @marks[0].position }

// The number of values that are held.
pub fn Buckets.count(self) -> Int {
  claim @start() + result == @stream.size

  @marks[@size()].position - @marks[0].position
}

pub fn Buckets.sum(self) -> i128 {
  claim result == @stream[@start()..].sum()

  @marks[@size()].sum - @marks[0].sum
}

// The values that are held. It's only for claims.
pub spec fn Buckets.values(self) -> [Int] { @stream[@start()..] }

// It's said by position in the stream, which the prover follows through a push or a drop much
// sooner than it does a slice.
pub spec fn Buckets.values_are_within(self, low: Int, high: Int) -> Bool {
  every at in @start()..@stream.size { low <= @stream[at] <= high }
}

// Returns all the values that are held, or none if there aren't any.
pub fn Buckets.whole(self) -> Run? {
  claim (result is none) == (@count() == 0)
  claim if result is some(run) { run.count == @count() and run.sum == @sum() }

  if @size() == 0 { none } else { between(@marks[0], @marks[@size()]) }
}

// Returns the values on the older and the newer side of the boundary that follows the oldest
// `boundary` buckets.
pub fn Buckets.sides(self, boundary: Int) -> (Run, Run) {
  require 0 < boundary < @size()

  claim result.0.describes(@stream) and result.1.describes(@stream)
  claim result.0.start == @start() and result.0.end() == result.1.start
  claim result.1.start == @marks[boundary].position and result.1.end() == @stream.size
  claim never panics

  (between(@marks[0], @marks[boundary]), between(@marks[boundary], @marks[@size()]))
}

// The spread of the values in the buckets from `from` up to, but not including, `to`.
pub fn Buckets.spread(self, from: Int, to: Int) -> Spread {
  require 0 <= from < to <= @size()

  spec start = @marks[from].position
  spec values = @stream[start..@marks[to].position]

  claim result.describes(values)
  claim never panics

  var tally = @tallies[from]
  for bucket in from + 1..to {
    // The tally is of all the buckets so far.
    invariant tally.describes(@stream[start..@marks[bucket].position])

    proof spreads.merging_is_exact(
      tally,
      @tallies[bucket],
      @stream,
      start,
      @marks[bucket].position,
      @marks[bucket + 1].position,
    )
    tally = tally.merge(@tallies[bucket])
  }

  proof spreads.spread_is_exact(tally, between(@marks[from], @marks[to]), values)
  tally.spread(between(@marks[from], @marks[to]))
}

fn between(from: Mark, to: Mark) -> Run {
  proved require from.position < to.position
  proved require can_be_sum(to.sum - from.sum, to.position - from.position)

  Run { start: from.position, count: to.position - from.position, sum: to.sum - from.sum }
}

// Adds a value in a bucket of its own. Wherever that makes too many buckets of one width, the
// oldest two of them merge, which may make too many of the next width.
pub fn Buckets.push(edit self, value: Int) {
  claim @stream == old @stream + [value]
  claim @start() == (old self).start() and @size() >= 1

  last = @marks[@size()]
  position = last.position.checked_add(1) else stream_is_too_long()
  @marks.push(Mark { position, sum: last.sum + value })
  @tallies.push(Tally.of(value))
  @stream = proof_only(@stream + [value])

  var newest = @marks.size - 2
  while is_crowded(@marks, newest) {
    invariant 0 <= newest < @marks.size - 1

    // A merge leaves the marks and the tallies true of the stream.
    invariant are_exact(@marks, @stream) and @marks[0] == old @marks[0]
    invariant are_tallied(@marks, @tallies, @stream)
    invariant widen_with_age(@marks) and widen_slowly(@marks)
    invariant every bucket in 0..@marks.size - 1 {
      bucket == newest or not is_crowded(@marks, bucket)
    }

    decreases newest

    newest -= max_per_width
    proof spreads.merging_is_exact(
      @tallies[newest],
      @tallies[newest + 1],
      @stream,
      @marks[newest].position,
      @marks[newest + 1].position,
      @marks[newest + 2].position,
    )
    @marks.remove(newest + 1)
    newer = @tallies.remove(newest + 1)
    @tallies[newest] = @tallies[newest].merge(newer)
  }
}

// At a billion values a second, this would take 292 years.
pub fn stream_is_too_long() -> never { panic("a stream must have fewer than 2^63 values") }

// Whether a bucket and those just before it are too many of one width.
fn is_crowded(marks: [Mark], bucket: Int) -> Bool {
  require bucket < marks.size - 1

  bucket >= max_per_width and width(marks, bucket - max_per_width) == width(marks, bucket)
}

// The number of values in a bucket.
fn width(marks: [Mark], bucket: Int) -> Int {
  require 0 <= bucket < marks.size - 1

  marks[bucket + 1].position - marks[bucket].position
}

// Drops the older side of a boundary.
pub fn Buckets.drop_before(edit self, boundary: Int) {
  require 0 < boundary < @size()

  claim @stream == old @stream
  claim @start() == (old self).sides(boundary).1.start
  claim @size() == (old self).size() - boundary

  @marks.remove_range(0, boundary)
  @tallies.remove_range(0, boundary)
}

// The marks are in order, each has the right sum, and the last is at the end of the stream.
spec fn are_exact(marks: [Mark], stream: [Int]) -> Bool {
  marks.size >= 1
    and marks[marks.size - 1].position == stream.size
    and (every j in 0..marks.size {
      every i in 0..j { marks[i].position < marks[j].position }
    })
    and every mark in marks {
      0 <= mark.position <= stream.size and mark.sum == stream[..mark.position].sum()
    }
}

// Each bucket's tally is of just the values in it.
spec fn are_tallied(marks: [Mark], tallies: [Tally], stream: [Int]) -> Bool {
  tallies.size == marks.size - 1 and every bucket, tally in tallies {
    (from, to) = (marks[bucket].position, marks[bucket + 1].position)
    0 <= from < to <= stream.size and tally.describes(stream[from..to])
  }
}

// No sum is larger than its count allows, which is why none can overflow.
spec fn sums_fit(marks: [Mark]) -> Bool {
  every j, to in marks {
    can_be_sum(to.sum, to.position)
      and every from in marks[..j] { can_be_sum(to.sum - from.sum, to.position - from.position) }
  }
}

spec fn can_be_sum(sum: Int, count: Int) -> Bool {
  Int.min_value() * count <= sum <= Int.max_value() * count
}

// The newest bucket has one value, and each other is as wide as the next or twice as wide.
spec fn widen_with_age(marks: [Mark]) -> Bool {
  (marks.size < 2 or width(marks, marks.size - 2) == 1) and every bucket in 0..marks.size - 2 {
    width(marks, bucket) == width(marks, bucket + 1)
      or width(marks, bucket) == 2 * width(marks, bucket + 1)
  }
}

// Only the oldest width can have fewer than 4 buckets. Without this, buckets could be so few that
// no boundary was near a change, and every boundary would pass.
spec fn widen_slowly(marks: [Mark]) -> Bool {
  every bucket in 0..marks.size - 2 {
    width(marks, bucket) == width(marks, bucket + 1)
      or (bucket + 4 < marks.size - 1 and width(marks, bucket + 4) == width(marks, bucket + 1))
  }
}
