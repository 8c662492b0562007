// What a word spells when it's written over and over. Only proofs use this module.
import ./menu { Dish }

// The letter at any position of a word that goes on forever in both directions.
pub spec fn letter(word: [Dish], position: Int) -> Dish {
  if word.size == 0 { :avocado } else { word[position.floor_mod(word.size)] }
}

// `size` of those letters, from `start` on.
pub spec fn spelled(word: [Dish], start: Int, size: Int) -> [Dish] {
  opaque

  claim result.size == max(size, 0)
  claim every i in 0..size { result[i] == letter(word, start + i) }

  range_list(0, size).map(i => letter(word, start + i))
}

pub proof fn next_place(position: Int, size: Int) {
  require size > 0

  spec index = position.floor_mod(size)
  claim (position + 1).floor_mod(size) == if index + 1 == size { 0 } else { index + 1 }
  claim (position - 1).floor_mod(size) == if index == 0 { size - 1 } else { index - 1 }
}

pub proof fn place_leaps(position: Int, more: Int, size: Int) {
  require size > 0 and position >= 0 and more >= 0

  spec index = position % size + more % size
  claim (position + more) % size == if index >= size { index - size } else { index }
}

pub proof fn comes_round(word: [Dish], position: Int) {
  claim letter(word, position + word.size) == letter(word, position)
}

// It only matters where in the word the spelling starts.
pub proof fn same_start(word: [Dish], a: Int, b: Int, size: Int) {
  require word.size > 0 and a.floor_mod(word.size) == b.floor_mod(word.size)
  claim spelled(word, a, size) == spelled(word, b, size)
}

pub proof fn spelling_splits(word: [Dish], start: Int, front: Int, back: Int) {
  require front >= 0 and back >= 0
  claim spelled(word, start, front + back)
    == spelled(word, start, front) + spelled(word, start + front, back)
}

// The spelling begins with the rest of the word, and then starts it again.
pub proof fn spelling_wraps(word: [Dish], start: Int, front: Int, size: Int) {
  require 0 <= start < word.size and size >= 0 and front == min(word.size - start, size)
  claim spelled(word, start, size) == word[start..start + front] + spelled(word, 0, size - front)

  if front < size { same_start(word, word.size, 0, size - front) }
}

// Whether `b` has the letters that `a` has in `from..to`, but `offset` places further on.
pub spec fn agree(a: [Dish], b: [Dish], offset: Int, from: Int, to: Int) -> Bool {
  every i in from..to { letter(a, i) == letter(b, i + offset) }
}

// Two words that agree for one letter less than their sizes together agree everywhere.
pub proof fn fine_and_wilf(a: [Dish], b: [Dish], offset: Int, start: Int, from: Int, to: Int) {
  require a.size > 0 and b.size > 0 and agree(a, b, offset, start, start + a.size + b.size - 1)
  claim agree(a, b, offset, from, to)

  one_more_agrees(a, b, offset, start)
  agreement_spreads(a, b, offset, start, max(max(start - from, to - start), 0))
}

spec fn total(word: [Dish], start: Int, size: Int) -> Int {
  if size <= 0 {
    0
  } else {
    total(word, start, size - 1) + Int(letter(word, start + size - 1))
  }
}

proof fn total_slides(word: [Dish], start: Int, size: Int) {
  require size >= 0
  claim total(word, start + 1, size) + Int(letter(word, start))
    == total(word, start, size) + Int(letter(word, start + size))
}

proof fn totals_are_level(word: [Dish], start: Int, more: Int) {
  require more >= 0
  claim total(word, start + more, word.size) == total(word, start, word.size)

  if more > 0 {
    totals_are_level(word, start, more - 1)
    total_slides(word, start + more - 1, word.size)
  }
}

proof fn same_total(word: [Dish], start: Int, more: Int, size: Int) {
  require every i in start..start + size { letter(word, i) == letter(word, i + more) }
  claim total(word, start, size) == total(word, start + more, size)

  if size > 0 { same_total(word, start, more, size - 1) }
}

// Any two whole copies of `a` have the same total. If all but their last letters match, those do.
proof fn one_more_agrees(a: [Dish], b: [Dish], offset: Int, start: Int) {
  require a.size > 0 and b.size > 0 and agree(a, b, offset, start, start + a.size + b.size - 1)
  claim agree(a, b, offset, start, start + a.size + b.size)

  same_total(a, start, b.size, a.size - 1)
  totals_are_level(a, start, b.size)
}

proof fn agreement_spreads(a: [Dish], b: [Dish], offset: Int, start: Int, more: Int) {
  require a.size > 0 and b.size > 0 and more >= 0
  require agree(a, b, offset, start, start + a.size + b.size)
  claim agree(a, b, offset, start - more, start + a.size + b.size + more)

  if more > 0 {
    agreement_spreads(a, b, offset, start, more - 1)
    corners_agree(a, b, offset, start - more)
    corners_agree(a, b, offset, start + more - 1)
  }
}

proof fn corners_agree(a: [Dish], b: [Dish], offset: Int, at: Int) {
  require letter(a, at + a.size) == letter(b, at + a.size + offset)
  require letter(a, at + b.size) == letter(b, at + b.size + offset)
  claim (letter(a, at) == letter(b, at + offset))
    == (letter(a, at + a.size + b.size) == letter(b, at + a.size + b.size + offset))

  comes_round(a, at + b.size)
}
