// A run is one or more values that came one after another in a stream.

// `start` is the position of the run's first value, counting from 0 at the start of the stream. An
// i128 holds the sum of as many Ints as an Int can count.
pub data Run { start: Int, count: Int, sum: i128 }
  where start >= 0 and count >= 1,
    i128(count) * Int.min_value() <= sum <= i128(count) * Int.max_value()

pub fn Run.mean(self) -> F64 { F64(@sum) / F64(@count) }

// The position just after the run's last value.
pub spec fn Run.end(self) -> Int { @start + @count }

// Whether this is an exact summary of a part of the stream.
pub spec fn Run.describes(self, stream: [Int]) -> Bool {
  @end() <= stream.size and @sum == stream[@start..@end()].sum()
}
