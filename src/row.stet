// A row of plates, kept as repeating patterns, so that R*50000000 takes no more room than R.
import ./menu { Dish }

pub type Word = List<Dish> where it.size > 0

// `size` plates that spell the word over and over, beginning at its `start`.
pub data Piece { word: Word, start: Size = 0, size: Size } where start < word.size

pub inline fn Piece.at(self, position: Size) -> Dish { @word[@index(position)] }

// Where in the word a plate is.
inline fn Piece.index(self, position: Size) -> Size { wrapped(@start + position, @word) }

// Most words are short, and don't need the division.
inline fn wrapped(index: Size, word: [Dish]) -> Size {
  require word.size > 0
  claim result == index % word.size

  if word.size <= 2 { return index & (word.size - 1) }
  if index < word.size { index } else { index % word.size }
}

// Two patterns that agree for this many plates agree forever, by the theorem of Fine and Wilf.
inline fn telling_size(a: [Dish], b: [Dish]) -> Size { a.size + b.size - 1 }

pub type Row { pieces: Deque<Piece>, pub readonly size: Size }

pub fn Row.new() -> Row { Row { pieces: Deque(), size: 0 } }

pub fn Row.of(take plates: List<Dish>) -> Row {
  claim result.to_list() == old plates

  var row = Row.new()
  row.append_plates(plates)
  row
}

// Rows are equal if their plates are, however they're cut into pieces.
pub Row is Equal {
  fn equals(self, other: Row) -> Bool { @size == other.size and @last_difference(other) is none }
}

pub inline fn Row.piece_count(self) -> Size { @pieces.size }

pub fn Row.has_word_longer_than(self, size: Size) -> Bool {
  @pieces.any(piece => piece.word.size > size)
}

pub inline fn Row.first_piece(self) -> read Piece {
  require @size > 0

  @pieces[0]
}

pub fn Row.append_plates(edit self, take plates: List<Dish>) {
  size = plates.size
  if size > 0 { @pieces.push_back(Piece { word: plates, size }) }
  @size += size
}

// Appends `count` plates that spell the word over and over. Pieces that share a pattern are joined,
// so that a row which is cut up by going round the belt comes together again.
pub fn Row.append(edit self, word: [Dish], count: Size) {
  require word.size > 0

  if count == 0 { return }
  @size += count
  if edit @pieces.last() is some(last) and last.goes_on_as(word, count) {
    last.size += count
    return
  }

  var start: Size = 0, size = count
  while @pieces.last() is some(last) and last.leads_up_to(word, start) {
    start = (start - last.size).floor_mod(word.size)
    size += last.size
    @pieces.pop_back()
  }

  @pieces.push_back(Piece { word: copy word, start, size })
}

// Whether the piece's next `count` plates would spell the word over and over.
inline fn Piece.goes_on_as(self, word: [Dish], count: Size) -> Bool {
  var mine = @index(@size), theirs: Size = 0
  for _ in 0..min(count, telling_size(@word, word)) {
    if @word[mine] != word[theirs] { return false }
    (mine, theirs) = (after(mine, @word), after(theirs, word))
  }

  true
}

// Whether the piece is what the word would spell on its way to `start`.
inline fn Piece.leads_up_to(self, word: [Dish], start: Size) -> Bool {
  var mine = @index(@size), theirs = start
  for _ in 0..min(@size, telling_size(@word, word)) {
    (mine, theirs) = (before(mine, @word), before(theirs, word))
    if @word[mine] != word[theirs] { return false }
  }

  true
}

inline fn after(index: Size, word: [Dish]) -> Size {
  if index + 1 == word.size { 0 } else { index + 1 }
}

inline fn before(index: Size, word: [Dish]) -> Size {
  if index == 0 { word.size - 1 } else { index - 1 }
}

// Takes `count` plates off the front.
pub inline fn Row.remove(edit self, count: Size) {
  require count <= @size

  @size -= count
  var left = count
  while left > 0 {
    edit first = @pieces[0]
    if left < first.size {
      first.start = first.index(left)
      first.size -= left
      return
    }

    left -= first.size
    @pieces.pop_front()
  }
}

// Returns how many plates come before the first that differs from the one `period` places ahead of
// it, or the row's size if none does.
pub fn Row.repeats_for(self, period: Size) -> Size {
  require period > 0

  if @size <= period { return @size }
  first = @pieces[0]
  if first.word.size == period and first.size >= period { return @follows(first.word, first.start) }

  @follows(@front(period), 0)
}

// Returns how many plates at the front spell the word over and over, beginning at its `start`.
inline fn Row.follows(self, word: [Dish], start: Size) -> Size {
  var offset: Size = 0
  for piece in @pieces {
    var mine = piece.start, theirs = wrapped(start + offset, word)
    for position in 0..min(piece.size, telling_size(piece.word, word)) {
      if piece.word[mine] != word[theirs] { return offset + position }
      (mine, theirs) = (after(mine, piece.word), after(theirs, word))
    }

    offset += piece.size
  }

  @size
}

// Returns the first `count` plates.
pub fn Row.front(self, count: Size) -> List<Dish> {
  require count <= @size

  var plates = List<Dish>()
  plates.reserve_exact(count)
  for piece in @pieces {
    if plates.size == count { break }
    var start = piece.start, left = min(piece.size, count - plates.size)
    while left > 0 {
      part = piece.word[start..].first_items(left)
      plates.extend(part)
      (start, left) = (0, left - part.size)
    }
  }

  plates
}

pub fn Row.to_list(self) -> List<Dish> {
  if @size == 0 { return [] }
  first = @pieces[0]
  if first.start == 0 and first.size == @size and first.word.size == @size {
    return copy first.word
  }

  @front(@size)
}

// Returns each dish that the row's words have, once.
pub fn Row.dishes(self) -> List<Dish> {
  var dishes = List<Dish>()
  for piece in @pieces {
    for dish in piece.word { dishes.push_unique(dish) }
  }

  dishes
}

// Passes the plates at 0, `stride`, 2 * `stride` and so on to `visit`.
pub inline fn Row.each_nth(self, stride: Size, visit: fn(Dish)) {
  require stride > 0

  var position: Size = 0
  for piece in @pieces {
    var index = piece.index(position)
    leap = stride % piece.word.size
    while position < piece.size {
      visit(piece.word[index])
      position += stride
      index += leap
      if index >= piece.word.size { index -= piece.word.size }
    }

    position -= piece.size
  }
}

// Passes each stretch of one dish to `visit`, with its length, for as long as that returns true.
pub fn Row.each_run(self, visit: fn(Dish, Size) -> Bool) {
  var dish = Dish.avocado, run: Size = 0
  for piece in @pieces {
    stride = if piece.word.all(other => other == piece.word[0]) { piece.size } else { 1 }
    for position in 0..piece.size by stride {
      if piece.at(position) != dish {
        if run > 0 and not visit(dish, run) { return }
        (dish, run) = (piece.at(position), 0)
      }

      run += stride
    }
  }

  if run > 0 { _ = visit(dish, run) }
}

// Returns the last position at which both rows have a plate, and their dishes differ.
pub fn Row.last_difference(self, other: Row) -> Size? {
  var mine = @pieces.size, my_start = @size, theirs = other.pieces.size, their_start = other.size
  var end = min(@size, other.size)
  while end > 0 {
    while my_start >= end {
      mine -= 1
      my_start -= @pieces[mine].size
    }

    while their_start >= end {
      theirs -= 1
      their_start -= other.pieces[theirs].size
    }

    a = @pieces[mine]
    b = other.pieces[theirs]
    start = max(my_start, their_start)
    for position in reverse max(start, end - telling_size(a.word, b.word))..end {
      if a.at(position - my_start) != b.at(position - their_start) { return position }
    }

    end = start
  }

  none
}

// Returns 0 if the rows are equal. Otherwise they stay different for at least this many steps, if
// one chef works them both: until their last difference has left, or else the shorter one has.
pub fn Row.steps_to_meet(self, other: Row, handful: Size) -> Size {
  require handful > 0

  if @last_difference(other) is some(position) { return position / handful + 1 }
  if @size == other.size { 0 } else { max(min(@size, other.size) / handful, 1) }
}
