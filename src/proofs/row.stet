// How a row's pieces make up its plates.
part of row

proof fn first_of(pieces: [Piece]) {
  require pieces.size > 0
  claim joined(pieces) == pieces[0].plates() + joined(pieces[1..])
}

proof fn last_piece(pieces: [Piece]) {
  require pieces.size > 0
  claim joined(pieces) == joined(pieces[..pieces.size - 1]) + pieces[pieces.size - 1].plates()
}

// Whether the piece's plates are those from `offset` on.
spec fn lies_at(plates: [Dish], piece: Piece, offset: Int) -> Bool {
  0 <= offset and offset + piece.size <= plates.size and every i in offset..offset + piece.size {
    plates[i] == letter(piece.word, piece.start + i - offset)
  }
}

proof fn piece_in_row(pieces: [Piece], index: Int) {
  require 0 <= index < pieces.size
  claim joined(pieces[..index + 1]).size == joined(pieces[..index]).size + pieces[index].size
  claim lies_at(joined(pieces), pieces[index], joined(pieces[..index]).size)
}

// Whether the piece's last `left` plates begin at `index` in its word.
spec fn is_inside(piece: Piece, left: Int, word: [Dish], index: Int) -> Bool {
  left <= piece.size
    and word == piece.word
    and index == (piece.start + piece.size - left) % word.size
}

// Whether the piece at `index` starts at `offset`, and no later one has a plate before `end`.
spec fn is_near(pieces: [Piece], index: Int, offset: Int, end: Int) -> Bool {
  0 <= index <= pieces.size
    and offset == joined(pieces[..index]).size
    and (end <= offset or index < pieces.size and end <= offset + pieces[index].size)
}

// Where two pieces overlap, their last few plates say whether all of them are the same.
proof fn ends_tell(
  mine: [Dish],
  a: Piece,
  a_offset: Int,
  theirs: [Dish],
  b: Piece,
  b_offset: Int,
  start: Int,
  end: Int,
) {
  require lies_at(mine, a, a_offset) and lies_at(theirs, b, b_offset)
  require max(a_offset, b_offset) <= start <= end <= min(a_offset + a.size, b_offset + b.size)
  require every i in max(start, end - (a.word.size + b.word.size - 1))..end { mine[i] == theirs[i] }
  claim every i in start..end { mine[i] == theirs[i] }

  from = end - (a.word.size + b.word.size - 1)
  base = a.start - a_offset
  offset = b.start - b_offset - base
  if from > start {
    words.fine_and_wilf(a.word, b.word, offset, base + from, base + start, base + end)
  }
}

// Whether the piece at `index` starts at `offset` and has the plate at `position`, or else all of
// those are just past the end.
spec fn is_in_piece(pieces: [Piece], index: Int, offset: Int, position: Int) -> Bool {
  0 <= index <= pieces.size
    and offset == joined(pieces[..index]).size
    and offset <= position
    and if index < pieces.size {
      position < offset + pieces[index].size
    } else {
      position == offset
    }
}

// This is `ends_tell` for their first few plates.
proof fn fronts_tell(
  mine: [Dish],
  a: Piece,
  a_offset: Int,
  theirs: [Dish],
  b: Piece,
  b_offset: Int,
  start: Int,
  end: Int,
) {
  require lies_at(mine, a, a_offset) and lies_at(theirs, b, b_offset)
  require max(a_offset, b_offset) <= start <= end <= min(a_offset + a.size, b_offset + b.size)
  require every i in start..min(end, start + a.word.size + b.word.size - 1) { mine[i] == theirs[i] }
  claim every i in start..end { mine[i] == theirs[i] }

  base = a.start - a_offset
  offset = b.start - b_offset - base
  if start + a.word.size + b.word.size - 1 < end {
    words.fine_and_wilf(a.word, b.word, offset, base + start, base + start, base + end)
  }
}

// Plates that begin with a whole word repeat for just as long as they go on spelling it.
proof fn followed_word_repeats(plates: [Dish], word: [Dish], start: Int, count: Int) {
  require 0 < word.size <= plates.size and 0 <= count <= plates.size
  require every i in 0..max(word.size, count) { plates[i] == letter(word, start + i) }
  require count == plates.size or plates[count] != letter(word, start + count)
  claim repeats_until(plates, word.size, count)
  claim count == plates.size or count >= word.size and plates[count] != plates[count - word.size]
}
