// With two dishes and short words, different pieces often spell the same plates.
data Part { word: List<Bool> where 1 <= it.size <= 4, start: u8, size: Int where 0 <= it <= 12 }

fn Part.piece(self) -> Piece {
  word = @word.map(is_roll => if is_roll { Dish.roll } else { Dish.tuna })
  Piece { word, start: Int(@start) % word.size, size: @size }
}

fn row_of(parts: [Part]) -> Row {
  var row = Row.new()
  for piece in parts.map(part => part.piece()) {
    row.append(piece.word[piece.start..] + piece.word[..piece.start], piece.size)
  }

  row
}

fn plates_of(parts: [Part]) -> List<Dish> {
  parts
    .map(part => part.piece())
    .flat_map(piece => piece.word.repeat(20)[piece.start..piece.start + piece.size].list())
}

test "it has the plates that its pieces spell" (parts: List<Part>) {
  row = row_of(parts)
  plates = plates_of(parts)
  expect row.size == plates.size and row.to_list() == plates and row == Row.of(plates)
  expect row.front(row.size / 2) == plates[..plates.size / 2]
}

test "its runs are as long as they can be" (parts: List<Part>) {
  var runs = List<List<Dish>>()
  row_of(parts).each_run((dish, run) => {
    runs.push(List.filled(run, dish))
    true
  })

  expect runs.flatten() == plates_of(parts)
  for index in 1..runs.size { expect runs[index][0] != runs[index - 1][0] }
}

test "rows are compared as plain lists are" (
  left: List<Part>,
  right: List<Part>,
  both: List<Part>,
) {
  a = plates_of(left + both)
  b = plates_of(right + both)
  differences = List.filled_by(min(a.size, b.size), i => i).filter(i => a[i] != b[i])
  expect row_of(left + both).last_difference(row_of(right + both)) == differences.last()
  expect (row_of(left + both) == row_of(right + both)) == (a == b)
}

test "the first difference is the one that plain lists have" (
  both: List<Part>,
  left: List<Part>,
  right: List<Part>,
) {
  (got, wanted) = (plates_of(both + left), plates_of(both + right))
  places = List.filled_by(max(got.size, wanted.size), position => {
    Difference { position, got: got.get(position), wanted: wanted.get(position) }
  })

  first = places.first_where(place => place.got != place.wanted)
  expect row_of(both + left).first_difference(row_of(both + right)) == first
  expect row_of(both + left).first_difference(Row.of(wanted)) == first
}

test "one changed plate is found wherever it is" (parts: List<Part>) {
  for position in 0..min(row_of(parts).size, 40) {
    var plates = plates_of(parts)
    plates[position] = :egg
    expect row_of(parts).last_difference(Row.of(plates)) == position
    expect row_of(parts).first_difference(Row.of(plates))?.position == position
  }
}

// Both patterns end in RTRRTR, which is as far as words of three and five can agree.
test "patterns that agree for a long way aren't taken to be the same" {
  var a = Row.new(), b = Row.new()
  a.append([:roll, :roll, :tuna], 7)
  b.append([:tuna, :roll, :tuna, :roll, :roll], 7)
  expect a.last_difference(b) == 0
}

test "plates leave in the order they arrived" (changes: List<(Part, u8)>) {
  var row = Row.new(), model = List<Dish>()
  for (part, wanted) in changes {
    row.append(part.piece().word, part.size)
    model.extend(part.piece().word.repeat(12)[..part.size])
    count = min(Int(wanted) % 8, model.size)
    row.remove(count)
    model.remove_range(0, count)
    expect row.to_list() == model
  }
}

test "plates on either side of a pattern are joined to it" {
  var row = Row.new()
  for dish in [Dish.egg, Dish.tuna, Dish.roll, Dish.tuna] { row.append([dish], 1) }
  row.append([:roll, :tuna], 1000)
  row.append([:roll], 1)
  expect row.piece_count() == 2 and row.front(4) == [:egg, :tuna, :roll, :tuna]
}

type Period = Int where 1 <= it <= 5

test "it knows how long it repeats for" (parts: List<Part>, period: Period) {
  plates = plates_of(parts)
  var size = min(period, plates.size)
  while size < plates.size and plates[size] == plates[size - period] { size += 1 }
  expect row_of(parts).repeats_for(period) == size
}

test "it visits every so many plates" (parts: List<Part>, stride: Period) {
  var visited = List<Dish>()
  row = row_of(parts)
  var plates = row.strides(stride)
  while plates.next() is some(dish) { visited.push(dish) }
  expect visited == plates_of(parts).chunks(stride).map(chunk => chunk[0])
}

test "it can begin its visit anywhere" (parts: List<Part>, from: u8) {
  var visited = List<Dish>()
  row = row_of(parts)
  var plates = row.strides(1, from)
  while plates.next() is some(dish) { visited.push(dish) }
  expect visited == plates_of(parts)[min(Int(from), row.size)..]
}
