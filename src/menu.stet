// The dishes that a plate can hold. There's one for each letter, so a belt can be drawn as a word.

pub type Dish =
  | avocado
  | bonito
  | crab
  | dumpling
  | egg
  | fugu
  | ginger
  | hamachi
  | inari
  | jellyfish
  | kelp
  | lobster
  | miso
  | natto
  | octopus
  | prawn
  | quail
  | roll
  | salmon
  | tuna
  | urchin
  | veggie
  | wasabi
  | xiaolongbao
  | yuzu
  | zuke

pub const dish_count = 26

// Returns the capital that the dish's name starts with.
pub fn Dish.letter(self) -> u8 { u8('A' + Int(self)) }

pub fn Dish.from_letter(letter: u8) -> Dish? { Dish.all.get(Int(letter) - 'A') }

test "each dish goes by its initial" {
  expect Dish.all.size == dish_count
  for dish in Dish.all {
    expect dish.letter() == dish.name.upper_ascii()[0]
    expect Dish.from_letter(dish.letter()) == dish
  }
}

test "only capitals are dishes" (letter: u8) {
  expect (Dish.from_letter(letter) is not none) == (letter is 'A'..='Z')
}
