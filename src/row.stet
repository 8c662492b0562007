// A row of plates, kept as repeating patterns, so that R*50000000 takes no more room than R.
import ./menu { Dish }

pub type Word = List<Dish> where it.size > 0

// `size` plates that spell the word over and over, beginning at its `start`.
pub data Piece { word: Word, start: Size = 0, size: Size } where start < word.size

pub inline fn Piece.at(self, position: Size) -> Dish { @word[@index(position)] }

// Where in the word a plate is. Most words are short, and don't need the division.
inline fn Piece.index(self, position: Size) -> Size {
  claim result == (@start + position) % @word.size

  if @word.size <= 2 { return (@start + position) & (@word.size - 1) }
  if @start + position < @word.size { @start + position } else { (@start + position) % @word.size }
}

// Two patterns that agree for this many plates agree forever, by the theorem of Fine and Wilf.
inline fn telling_size(a: Piece, b: Piece) -> Size { a.word.size + b.word.size - 1 }

pub type Row { pieces: Deque<Piece>, pub readonly size: Size }

pub fn Row.new() -> Row { Row { pieces: Deque(), size: 0 } }

pub fn Row.of(take plates: List<Dish>) -> Row {
  size = plates.size
  if size == 0 { return Row.new() }
  Row { pieces: Deque.of([Piece { word: plates, size }]), size }
}

// Rows are equal if their plates are, however they're cut into pieces.
pub Row is Equal {
  fn equals(self, other: Row) -> Bool { @size == other.size and @last_difference(other) is none }
}

pub fn Row.append(edit self, take piece: Piece) {
  @size += piece.size
  if piece.size > 0 { @pieces.push_back(piece) }
}

// Returns the first `count` plates.
pub fn Row.front(self, count: Size) -> List<Dish> {
  require count <= @size

  var plates = List<Dish>()
  plates.reserve_exact(count)
  for piece in @pieces {
    if plates.size == count { break }
    var start = piece.start, left = min(piece.size, count - plates.size)
    while left > 0 {
      part = piece.word[start..].first_items(left)
      plates.extend(part)
      (start, left) = (0, left - part.size)
    }
  }

  plates
}

pub fn Row.to_list(self) -> List<Dish> { @front(@size) }

// Passes each stretch of one dish to `visit`, with its length, for as long as that returns true.
pub fn Row.each_run(self, visit: fn(Dish, Size) -> Bool) {
  var dish = Dish.avocado, run: Size = 0
  for piece in @pieces {
    stride = if piece.word.all(other => other == piece.word[0]) { piece.size } else { 1 }
    for position in 0..piece.size by stride {
      if piece.at(position) != dish {
        if run > 0 and not visit(dish, run) { return }
        (dish, run) = (piece.at(position), 0)
      }

      run += stride
    }
  }

  if run > 0 { _ = visit(dish, run) }
}

// Returns the last position at which both rows have a plate, and their dishes differ.
pub fn Row.last_difference(self, other: Row) -> Size? {
  var mine = @pieces.size, my_start = @size, theirs = other.pieces.size, their_start = other.size
  var end = min(@size, other.size)
  while end > 0 {
    while my_start >= end {
      mine -= 1
      my_start -= @pieces[mine].size
    }

    while their_start >= end {
      theirs -= 1
      their_start -= other.pieces[theirs].size
    }

    a = @pieces[mine]
    b = other.pieces[theirs]
    start = max(my_start, their_start)
    for position in reverse max(start, end - telling_size(a, b))..end {
      if a.at(position - my_start) != b.at(position - their_start) { return position }
    }

    end = start
  }

  none
}
