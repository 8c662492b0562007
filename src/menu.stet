// The dishes that a plate can hold. There's one for each letter, so a belt can be drawn as a word.

// `color` is one of a terminal's 256.
pub table Dish | color: u8 {
  avocado      | 70
  bonito       | 173
  crab         | 196
  dumpling     | 180
  egg          | 220
  fugu         | 75
  ginger       | 211
  hamachi      | 178
  inari        | 136
  jellyfish    | 141
  kelp         | 29
  lobster      | 160
  miso         | 130
  natto        | 137
  octopus      | 133
  prawn        | 216
  quail        | 109
  roll         | 37
  salmon       | 209
  tuna         | 197
  urchin       | 214
  veggie       | 34
  wasabi       | 112
  xiaolongbao  | 69
  yuzu         | 184
  zuke         | 125
}

pub const dish_count = 26

// Returns the capital that the dish's name starts with.
pub fn Dish.letter(self) -> u8 { u8('A' + Int(self)) }

pub fn Dish.from_letter(letter: u8) -> Dish? { Dish.all.get(Int(letter) - 'A') }

test "each dish goes by its initial" {
  expect Dish.all.size == dish_count
  for dish in Dish.all {
    expect dish.letter() == dish.name.upper_ascii()[0]
    expect Dish.from_letter(dish.letter()) == dish
  }
}

test "only capitals are dishes" (letter: u8) {
  expect (Dish.from_letter(letter) is not none) == (letter is 'A'..='Z')
}
