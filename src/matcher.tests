import ./bits { queue_of }

// Each level repeats the word so far, and adds a few bits. The result nearly repeats at every
// scale.
data Level { copies: Int where 1 <= it <= 40, tail: List<Bool> where it.size <= 3 }

const stream_size = 12_000

fn stream_of(levels: [Level]) -> List<Bool> {
  var word: List<Bool> = [false]
  for level in levels {
    word = word.repeat(min(level.copies, stream_size.ceil_div(word.size))) + level.tail
  }

  word.repeat(stream_size.ceil_div(word.size))
}

type WindowSize = Int where 0 <= it <= 4000

// Moves a window along the stream, and returns how many bits were read by comparisons that failed.
fn wasted_bits(stream: [Bool], size: WindowSize) -> Size {
  fixed = queue_of(stream[..size])
  var moving = queue_of(stream[..size]), matcher = Matcher.new(), wasted: Size = 0
  for gone in 1..=stream_size - size {
    moving.push(u64(Int(stream[gone + size - 1])), 1)
    moving.drop(1)
    expect matcher.matches(fixed, moving, gone) == (stream[gone..gone + size] == stream[..size])
    if matcher.misses.last() is some(miss) and miss.place == gone + miss.offset {
      wasted += miss.offset
    }

    expect matcher.misses.size <= 12
  }

  wasted
}

test "it finds every match, and reads each bit only a few times" (
  levels: List<Level>,
  size: WindowSize,
) {
  expect wasted_bits(stream_of(levels), size) <= 8 * stream_size
}

test "a long row with one odd bit isn't read again at each step" {
  odd = each(100, 2000, 3999, 4000, 4499)
  stream = List.filled_by(stream_size, at => at % 4500 == odd)
  expect wasted_bits(stream, 4000) <= 2 * stream_size
}
