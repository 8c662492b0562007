// A row of plates, kept as repeating patterns, so that R*50000000 takes no more room than R.
import ./memory
import ./menu { Dish }
import ./words { agree, letter, spelled }

part proofs/row

pub type Word = List<Dish> where it.size > 0

// `size` plates that spell the word over and over, beginning at its `start`.
pub data Piece { word: Word, start: Size = 0, size: Size } where start < word.size

pub spec fn Piece.plates(self) -> [Dish] { spelled(@word, @start, @size) }

pub inline fn Piece.at(self, position: Size) -> Dish {
  claim result == letter(@word, @start + position)

  @word[@index(position)]
}

// Where in the word a plate is.
inline fn Piece.index(self, position: Size) -> Size { wrapped(@start + position, @word) }

// Most words are short, and don't need the division.
inline fn wrapped(index: Size, word: [Dish]) -> Size {
  require word.size > 0
  claim result == index % word.size

  if word.size <= 2 { return index & (word.size - 1) }
  if index < word.size { index } else { index % word.size }
}

// Two patterns that agree for this many plates agree forever, by the theorem of Fine and Wilf.
inline fn telling_size(a: [Dish], b: [Dish]) -> Size { a.size + b.size - 1 }

pub type Row { pieces: Deque<Piece>, pub readonly size: Size }
  claim @size == joined(@pieces.items()).size
  claim every piece in @pieces.items() { piece.size > 0 }

// The plates from front to back, which is all that other modules' claims know about a row.
pub spec fn Row.plates(self) -> [Dish] {
  claim result.size == @size

  joined(@pieces.items())
}

spec fn joined(pieces: [Piece]) -> [Dish] { pieces.flat_map(piece => piece.plates()) }

pub fn Row.new() -> Row {
  claim result.size == 0

  Row { pieces: Deque(), size: 0 }
}

// Returns an empty row that can take this many pieces without growing.
pub fn Row.with_room(piece_count: Size) -> Row {
  claim result.size == 0

  Row { pieces: memory.deque_with_room<Piece>(piece_count), size: 0 }
}

pub fn Row.of(take plates: List<Dish>) -> Row {
  claim result.plates() == old plates

  var row = Row.new()
  row.append_plates(plates)
  row
}

// Returns a new row, of this one's plates and then those.
pub fn Row.followed_by(self, take plates: List<Dish>) -> Row {
  claim result.plates() == @plates() + old plates

  var pieces = memory.deque_with_room<Piece>(@pieces.size + 1)
  for index, piece in @pieces {
    invariant identical(pieces.items(), @pieces.items()[..index])

    pieces.push_back(piece)
  }

  var row = Row { pieces, size: @size }
  row.append_plates(plates)
  row
}

// Rows are equal if their plates are, however they're cut into pieces.
pub Row is Equal {
  fn equals(self, other: Row) -> Bool {
    claim result == (@plates() == other.plates())

    @size == other.size and @last_difference(other) is none
  }
}

pub inline fn Row.piece_count(self) -> Size { @pieces.size }

pub fn Row.has_word_longer_than(self, size: Size) -> Bool {
  @pieces.any(piece => piece.word.size > size)
}

pub inline fn Row.first_piece(self) -> read Piece {
  require @size > 0
  claim 0 < result.size <= @size and result.plates() == @plates()[..result.size]

  proof piece_in_row(@pieces.items(), 0)
  @pieces[0]
}

fn Row.append_plates(edit self, take plates: List<Dish>) {
  claim @plates() == (old self).plates() + old plates

  prove spelled(plates, 0, plates.size) == plates
  size = plates.size
  if size > 0 { @pieces.push_back(Piece { word: plates, size }) }
  @size += size
}

// Appends `count` plates that spell the word over and over. Pieces that share a pattern are joined,
// so that a row which is cut up by going round the belt comes together again.
pub fn Row.append(edit self, word: [Dish], count: Size) {
  require word.size > 0

  // The new plates go behind the old ones, however the pieces are joined.
  claim @plates() == (old self).plates() + spelled(word, 0, count)

  if count == 0 { return }
  spec whole = @plates() + spelled(word, 0, count)
  spec was = @pieces.items()
  @size += count
  if edit @pieces.last() is some(last) and last.goes_on_as(word, count) {
    last.size += count
    proof last_piece(was)
    proof last_piece(@pieces.items())
    return
  }

  var start: Size = 0, size = count
  while @pieces.last() is some(last) and last.leads_up_to(word, start) {
    invariant start < word.size and size > 0
    invariant joined(@pieces.items()) + spelled(word, start, size) == whole
    invariant every piece in @pieces.items() { piece.size > 0 }
    decreases @pieces.size

    proof last_piece(@pieces.items())
    proof words.same_start(
      word,
      start - last.size,
      (start - last.size).floor_mod(word.size),
      last.size + size,
    )
    start = (start - last.size).floor_mod(word.size)
    size += last.size
    @pieces.pop_back()
  }

  @pieces.push_back(Piece { word: copy word, start, size })
}

// Whether the piece's next `count` plates would spell the word over and over.
inline fn Piece.goes_on_as(self, word: [Dish], count: Size) -> Bool {
  proved require word.size > 0
  claim if result {
    spelled(@word, @start + @size, count) == spelled(word, 0, count)
  }

  spec end = @start + @size
  var mine = @index(@size), theirs: Size = 0
  for done in 0..min(count, telling_size(@word, word)) {
    invariant mine == (end + done).floor_mod(@word.size) and theirs == done.floor_mod(word.size)
    invariant agree(word, @word, end, 0, done)

    if @word[mine] != word[theirs] { return false }
    (mine, theirs) = (after(mine, @word), after(theirs, word))
  }

  proof if count > @word.size + word.size - 1 { words.fine_and_wilf(word, @word, end, 0, 0, count) }
  true
}

// Whether the piece is what the word would spell on its way to `start`.
inline fn Piece.leads_up_to(self, word: [Dish], start: Size) -> Bool {
  proved require start < word.size
  claim if result { @plates() == spelled(word, start - @size, @size) }

  spec end = @start + @size
  var mine = @index(@size), theirs = start
  for done in 0..min(@size, telling_size(@word, word)) {
    invariant mine == (end - done).floor_mod(@word.size)
    invariant theirs == (start - done).floor_mod(word.size)
    invariant agree(@word, word, start - end, end - done, end)

    proof words.next_place(start - done, word.size)
    (mine, theirs) = (before(mine, @word), before(theirs, word))
    if @word[mine] != word[theirs] { return false }
  }

  spec telling = @word.size + word.size - 1
  proof if @size > telling {
    words.fine_and_wilf(@word, word, start - end, end - telling, @start, end)
  }

  true
}

inline fn after(index: Size, word: [Dish]) -> Size {
  if index + 1 == word.size { 0 } else { index + 1 }
}

inline fn before(index: Size, word: [Dish]) -> Size {
  if index == 0 { word.size - 1 } else { index - 1 }
}

// Takes `count` plates off the front.
pub inline fn Row.remove(edit self, count: Size) {
  require count <= @size

  // The plates that leave are the ones that came first, and the rest keep their order.
  claim @plates() == (old self).plates()[count..]

  spec rest = @plates()[count..]
  @size -= count
  var left = count
  while left > 0 {
    invariant left <= joined(@pieces.items()).size and joined(@pieces.items())[left..] == rest
    decreases @pieces.size

    spec was = @pieces.items()
    proof first_of(was)
    edit first = @pieces[0]
    if left < first.size {
      proof words.spelling_splits(first.word, first.start, left, first.size - left)
      proof words.same_start(
        first.word,
        first.start + left,
        (first.start + left) % first.word.size,
        first.size - left,
      )
      first.start = first.index(left)
      first.size -= left
      proof first_of(@pieces.items())
      prove @pieces.items()[1..] == was[1..]
      return
    }

    left -= first.size
    @pieces.pop_front()
  }
}

// Whether each of the first `count` plates is the same as any that's `period` places ahead of it.
pub spec fn repeats_until(plates: [Dish], period: Int, count: Int) -> Bool {
  period > 0
    and count <= plates.size
    and every i in period..count { plates[i] == plates[i - period] }
}

// Returns how many plates come before the first that differs from the one `period` places ahead of
// it, or the row's size if none does.
pub fn Row.repeats_for(self, period: Size) -> Size {
  require period > 0
  claim repeats_until(@plates(), period, result)
  claim result == @size or result >= period and @plates()[result] != @plates()[result - period]

  if @size <= period { return @size }
  first = @first_piece()
  if first.word.size == period and first.size >= period {
    count = @follows(first.word, first.start)
    proof followed_word_repeats(@plates(), first.word, first.start, count)
    return count
  }

  word = @front(period)
  count = @follows(word, 0)
  count
}

// Returns how many plates at the front spell the word over and over, beginning at its `start`.
inline fn Row.follows(self, word: [Dish], start: Size) -> Size {
  proved require word.size > 0
  claim result <= @size and every i in 0..result { @plates()[i] == letter(word, start + i) }
  claim result == @size or @plates()[result] != letter(word, start + result)

  var offset: Size = 0
  for index, piece in @pieces {
    invariant offset == joined(@pieces.items()[..index]).size and offset <= @size
    invariant every i in 0..offset { @plates()[i] == letter(word, start + i) }

    proof piece_in_row(@pieces.items(), index)
    spec shift = start + offset - piece.start
    var mine = piece.start, theirs = wrapped(start + offset, word)
    for position in 0..min(piece.size, telling_size(piece.word, word)) {
      invariant mine == (piece.start + position).floor_mod(piece.word.size)
      invariant theirs == (start + offset + position).floor_mod(word.size)
      invariant agree(piece.word, word, shift, piece.start, piece.start + position)

      if piece.word[mine] != word[theirs] { return offset + position }
      (mine, theirs) = (after(mine, piece.word), after(theirs, word))
    }

    proof if piece.size > piece.word.size + word.size - 1 {
      words.fine_and_wilf(
        piece.word,
        word,
        shift,
        piece.start,
        piece.start,
        piece.start + piece.size,
      )
    }

    offset += piece.size
  }

  @size
}

// Returns the first `count` plates.
pub fn Row.front(self, count: Size) -> List<Dish> {
  require count <= @size
  claim result == @plates()[..count]

  var plates = List<Dish>()
  plates.reserve_exact(count)
  for index, piece in @pieces {
    invariant plates == @plates()[..min(count, joined(@pieces.items()[..index]).size)]

    if plates.size == count { break }
    proof piece_in_row(@pieces.items(), index)
    spec earlier = plates
    spec wanted = min(piece.size, count - plates.size)
    var start = piece.start, left = min(piece.size, count - plates.size)
    while left > 0 {
      invariant plates + spelled(piece.word, start, left)
        == earlier + spelled(piece.word, piece.start, wanted)
      decreases left

      part = piece.word[start..].first_items(left)
      proof words.spelling_wraps(piece.word, start, part.size, left)
      plates.extend(part)
      (start, left) = (0, left - part.size)
    }
  }

  plates
}

pub fn Row.to_list(self) -> List<Dish> {
  claim result == @plates()

  if @size == 0 { return [] }
  first = @first_piece()
  if first.start == 0 and first.size == @size and first.word.size == @size {
    return copy first.word
  }

  @front(@size)
}

// Returns each dish that the row's words have, once.
pub fn Row.dishes(self) -> List<Dish> {
  claim every dish in @plates() { result.has(dish) }

  var dishes = List<Dish>()
  for index, piece in @pieces {
    invariant every dish in joined(@pieces.items()[..index]) { dishes.has(dish) }

    for position, dish in piece.word {
      invariant every i in 0..position { dishes.has(piece.word[i]) }

      dishes.push_unique(dish)
    }

    proof last_piece(@pieces.items()[..index + 1])
  }

  dishes
}

// Goes over the plates that are `stride` apart. It's in the piece before `upcoming`, which
// has `left` plates from the next of those on, and that's at `index` in its word.
pub type Strides {
  row: read Row,
  stride: Size,
  upcoming: Size = 0,
  left: Int = 0,
  word: [Dish] = [],
  index: Int = 0,
  leap: Int = 0,
}
  claim @stride > 0 and @upcoming <= @row.pieces.size
  claim @left <= joined(@row.pieces.items()[..@upcoming]).size
  claim @left <= 0
    or @upcoming > 0 and is_inside(@row.pieces.items()[@upcoming - 1], @left, @word, @index)
  claim @left <= 0 or @leap == @stride % @word.size

pub spec fn Strides.is_over(self, plates: [Dish], stride: Int) -> Bool {
  @row.plates() == plates and @stride == stride
}

// Where the next plate is in the row.
pub spec fn Strides.position(self) -> Int { joined(@row.pieces.items()[..@upcoming]).size - @left }

pub fn Row.strides(self, stride: Size, from: Size = 0) -> Strides {
  require stride > 0
  claim result.is_over(@plates(), stride) and result.position() == from

  Strides { row: self, stride, left: -from }
}

pub inline fn Strides.next(edit self) -> Dish? {
  spec position = (old self).position()
  claim @is_over((old @row).plates(), old @stride)
  claim result == @row.plates().get(position)
  claim result is none or @position() == position + @stride

  while @left <= 0 {
    invariant joined(@row.pieces.items()[..@upcoming]).size - @left == position
    invariant @left <= 0
      or @upcoming > 0 and is_inside(@row.pieces.items()[@upcoming - 1], @left, @word, @index)
    invariant @left <= 0 or @leap == @stride % @word.size
    decreases @row.pieces.size - @upcoming

    piece = try @row.pieces.get(@upcoming)
    (@word, @index, @leap) = (piece.word[..], piece.index(-@left), @stride % piece.word.size)
    @left += piece.size
    @upcoming += 1
  }

  spec piece = @row.pieces.items()[@upcoming - 1]
  proof piece_in_row(@row.pieces.items(), @upcoming - 1)
  proof words.place_leaps(piece.start + piece.size - @left, @stride, @word.size)
  dish = @word[@index]
  @left -= @stride
  index = @index + @leap
  @index = if index >= @word.size { index - @word.size } else { index }
  dish
}

// Passes each stretch of one dish to `visit`, with its length, for as long as that returns true.
pub fn Row.each_run(self, visit: fn(Dish, Size) -> Bool) {
  var dish = Dish.avocado, run: Size = 0
  for piece in @pieces {
    stride = if piece.word.all(other => other == piece.word[0]) { piece.size } else { 1 }
    for position in 0..piece.size by stride {
      if piece.at(position) != dish {
        if run > 0 and not visit(dish, run) { return }
        (dish, run) = (piece.at(position), 0)
      }

      run += stride
    }
  }

  if run > 0 { _ = visit(dish, run) }
}

// Returns the plate that has `position` others in front of it, if the row goes so far.
pub fn Row.get(self, position: Size) -> Dish? {
  claim result == @plates().get(position)

  var rest = @strides(1, from: position)
  rest.next()
}

// A place at which a row isn't as it was wanted. A row that has already ended has no plate there.
pub data Difference { position: Size, got: Dish?, wanted: Dish? }

// Whether both rows have `count` plates or more, and those are the same.
pub spec fn begin_alike(a: [Dish], b: [Dish], count: Int) -> Bool {
  count <= min(a.size, b.size) and every i in 0..count { a[i] == b[i] }
}

// Whether this is where the rows first differ, and what they have there. Equal rows have none.
pub spec fn is_first_difference(difference: Difference?, got: [Dish], wanted: [Dish]) -> Bool {
  found = difference else return got == wanted
  begin_alike(got, wanted, found.position)
    and found.got == got.get(found.position)
    and found.wanted == wanted.get(found.position)
    and found.got != found.wanted
}

pub fn Row.first_difference(self, wanted: Row) -> Difference? {
  claim is_first_difference(result, @plates(), wanted.plates())

  position = @common_size(wanted)
  if position == @size and position == wanted.size { return none }
  Difference { position, got: @get(position), wanted: wanted.get(position) }
}

// Returns how many plates at the front are the same in both rows.
fn Row.common_size(self, other: Row) -> Size {
  claim begin_alike(@plates(), other.plates(), result)
  claim result == min(@size, other.size) or @plates()[result] != other.plates()[result]

  var mine: Size = 0, my_start: Size = 0, theirs: Size = 0, their_start: Size = 0, start: Size = 0
  while start < min(@size, other.size) {
    invariant begin_alike(@plates(), other.plates(), start)
    invariant is_in_piece(@pieces.items(), mine, my_start, start)
    invariant is_in_piece(other.pieces.items(), theirs, their_start, start)
    decreases @size - start

    a = @pieces[mine]
    b = other.pieces[theirs]
    proof piece_in_row(@pieces.items(), mine)
    proof piece_in_row(other.pieces.items(), theirs)
    end = min(my_start + a.size, their_start + b.size)
    for position in start..min(end, start + telling_size(a.word, b.word)) {
      invariant every i in start..position { @plates()[i] == other.plates()[i] }

      if a.at(position - my_start) != b.at(position - their_start) { return position }
    }

    proof fronts_tell(@plates(), a, my_start, other.plates(), b, their_start, start, end)
    if end == my_start + a.size { (mine, my_start) = (mine + 1, end) }
    if end == their_start + b.size { (theirs, their_start) = (theirs + 1, end) }
    start = end
  }

  start
}

// The last position before `end` at which the plates differ, or -1.
pub spec fn last_unlike(a: [Dish], b: [Dish], end: Int) -> Int {
  require 0 <= end <= min(a.size, b.size)
  claim -1 <= result < end and (result == -1 or a[result] != b[result])
  claim every i in result + 1..end { a[i] == b[i] }

  if end == 0 or a[end - 1] != b[end - 1] { end - 1 } else { last_unlike(a, b, end - 1) }
}

// Returns the last position at which both rows have a plate, and their dishes differ.
pub fn Row.last_difference(self, other: Row) -> Size? {
  claim (result else -1) == last_unlike(@plates(), other.plates(), min(@size, other.size))

  var mine = @pieces.size, my_start = @size, theirs = other.pieces.size, their_start = other.size
  var end = min(@size, other.size)
  while end > 0 {
    invariant 0 <= end <= min(@size, other.size)
    invariant is_near(other.pieces.items(), theirs, their_start, end)
    invariant every i in end..min(@size, other.size) { @plates()[i] == other.plates()[i] }
    decreases end

    while my_start >= end {
      invariant is_near(@pieces.items(), mine, my_start, end)
      decreases mine

      mine -= 1
      my_start -= @pieces[mine].size
    }

    while their_start >= end {
      invariant is_near(other.pieces.items(), theirs, their_start, end)
      decreases theirs

      proof piece_in_row(other.pieces.items(), theirs - 1)
      theirs -= 1
      their_start -= other.pieces[theirs].size
    }

    a = @pieces[mine]
    b = other.pieces[theirs]
    proof piece_in_row(@pieces.items(), mine)
    proof piece_in_row(other.pieces.items(), theirs)
    start = max(my_start, their_start)
    for position in reverse max(start, end - telling_size(a.word, b.word))..end {
      invariant every i in position..end { @plates()[i] == other.plates()[i] }

      if a.at(position - my_start) != b.at(position - their_start) { return position }
    }

    proof ends_tell(@plates(), a, my_start, other.plates(), b, their_start, start, end)
    end = start
  }

  none
}

pub spec fn steps_apart(a: [Dish], b: [Dish], handful: Int) -> Int {
  require handful > 0
  claim result >= 0 and (result == 0) == (a == b)

  size = min(a.size, b.size)
  position = last_unlike(a, b, size)
  if position >= 0 {
    position / handful + 1
  } else if a.size == b.size {
    0
  } else {
    max(size / handful, 1)
  }
}

// Returns 0 if the rows are equal. Otherwise they stay different for at least this many steps, if
// one chef works them both: until their last difference has left, or else the shorter one has.
pub fn Row.steps_to_meet(self, other: Row, handful: Size) -> Size {
  require handful > 0
  claim result == steps_apart(@plates(), other.plates(), handful)

  if @last_difference(other) is some(position) { return position / handful + 1 }
  if @size == other.size { 0 } else { max(min(@size, other.size) / handful, 1) }
}
