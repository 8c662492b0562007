// What steps do to a tape's codes, however many are made at once.
part of recipes

// The codes of the plates that will be seen, behind a handful that's `lacking` some.
spec fn codes_seen(chef: Chef, alphabet: Alphabet, plates: [Dish], lacking: Int) -> [Bool] {
  alphabet.packed(chef.seen(plates, max(lacking, 0)))
}

pub spec fn Recipes.encoded(self, plates: [Dish], lacking: Int) -> [Bool] {
  codes_seen(@chef, @alphabet, plates, lacking)
}

pub spec fn Recipe.start(self, lacking: Int, width: Int) -> Int {
  @offset + (lacking * @handfuls + min(lacking, @extra)) * width
}

spec fn is_recipe(
  chef: Chef,
  alphabet: Alphabet,
  codes: [Bool],
  recipe: Recipe,
  plates: [Dish],
) -> Bool {
  recipe.size == plates.size
    and recipe.handfuls == plates.size / chef.handful
    and recipe.extra == plates.size % chef.handful
    and recipe.offset + laid_out(chef, alphabet, plates, chef.handful).size <= codes.size
    and laid_out(chef, alphabet, plates, chef.handful).is_prefix_of(codes[recipe.offset..])
}

spec fn is_recipe_for(
  chef: Chef,
  alphabet: Alphabet,
  codes: [Bool],
  recipe: Recipe?,
  dish: Dish,
) -> Bool {
  if recipe is some(found) {
    chef.has_rule(dish) and is_recipe(chef, alphabet, codes, found, chef.rule(dish))
  } else {
    not chef.has_rule(dish)
  }
}

// A rule's codes, for each number lacking below `count`.
spec fn laid_out(chef: Chef, alphabet: Alphabet, plates: [Dish], count: Int) -> [Bool] {
  if count <= 0 { return [] }
  laid_out(chef, alphabet, plates, count - 1) + codes_seen(chef, alphabet, plates, count - 1)
}

proof fn recipes_stay(
  chef: Chef,
  alphabet: Alphabet,
  before: [Bool],
  after: [Bool],
  recipe: Recipe?,
  dish: Dish,
) {
  require before.is_prefix_of(after) and is_recipe_for(chef, alphabet, before, recipe, dish)
  claim is_recipe_for(chef, alphabet, after, recipe, dish)
}

proof fn layout_is_recipe(
  chef: Chef,
  alphabet: Alphabet,
  earlier: [Bool],
  recipe: Recipe,
  plates: [Dish],
) {
  require recipe.offset == earlier.size and recipe.size == plates.size
  require recipe.handfuls == plates.size / chef.handful
    and recipe.extra == plates.size % chef.handful
  claim is_recipe(
    chef,
    alphabet,
    earlier + laid_out(chef, alphabet, plates, min(chef.handful, plates.size)),
    recipe,
    plates,
  )
}

proof fn layout_size(chef: Chef, alphabet: Alphabet, plates: [Dish], count: Int) {
  require 0 <= count <= chef.handful
  claim laid_out(chef, alphabet, plates, count).size
    == (count * (plates.size / chef.handful) + min(count, plates.size % chef.handful))
      * alphabet.width

  if count > 0 { layout_size(chef, alphabet, plates, count - 1) }
}

proof fn layout_grows(chef: Chef, alphabet: Alphabet, plates: [Dish], fewer: Int, count: Int) {
  require 0 <= fewer <= count
  claim laid_out(chef, alphabet, plates, fewer)
    .is_prefix_of(laid_out(chef, alphabet, plates, count))

  if fewer < count { layout_grows(chef, alphabet, plates, fewer, count - 1) }
}

// Each code has a recipe just if its dish has a rule.
pub proof fn recipe_is_rule(recipes: Recipes, code: Int) {
  require 0 <= code < recipes.alphabet.dishes.size

  spec dish = recipes.alphabet.dishes[code]
  spec size = recipes.chef.rule(dish).size
  claim code < recipes.by_code.size and size <= recipes.longest
  claim (recipes.by_code[code] is not none) == recipes.chef.has_rule(dish)
  claim if recipes.by_code[code] is some(recipe) {
    recipe.size == size and recipe.extra == size % recipes.handful
  }
}

pub proof fn recipe_has_codes(recipes: Recipes, code: Int, recipe: Recipe, lacking: Int) {
  require 0 <= code < recipes.by_code.size and recipes.by_code[code] == recipe
  require 0 <= lacking < recipes.handful

  spec plates = recipes.chef.rule(recipes.alphabet.dishes[code])
  spec from = recipe.start(lacking, recipes.alphabet.width)
  spec to = recipe.start(lacking + 1, recipes.alphabet.width)
  claim 0 <= from <= to <= recipes.appended.items().size
  claim recipes.appended.items()[from..to] == recipes.encoded(plates, lacking)

  prove is_recipe(recipes.chef, recipes.alphabet, recipes.appended.items(), recipe, plates)
  layout_size(recipes.chef, recipes.alphabet, plates, lacking)
  layout_size(recipes.chef, recipes.alphabet, plates, lacking + 1)
  layout_grows(recipes.chef, recipes.alphabet, plates, lacking + 1, recipes.handful)
}

// What the last handful lacks once `count` plates have gone on.
pub spec fn Recipes.lacking_after(self, lacking: Int, count: Int) -> Int {
  claim 0 <= result < @handful

  (lacking - count).floor_mod(@handful)
}

pub proof fn lacking_adds_up(recipes: Recipes, lacking: Int, a: Int, b: Int) {
  claim recipes.lacking_after(recipes.lacking_after(lacking, a), b)
    == recipes.lacking_after(lacking, a + b)
}

pub proof fn turn_moves_on(recipes: Recipes, lacking: Int, weight: Int) {
  require lacking >= 0
  claim (lacking + recipes.lacking_after(0, weight)) % recipes.handful
    == recipes.lacking_after(lacking, weight)
}

pub proof fn handfuls_are_whole(recipes: Recipes, plates: [Dish], lacking: Int) {
  require 0 <= lacking < recipes.handful
  claim lacking + recipes.chef.seen(plates, lacking).size * recipes.handful
    == plates.size + recipes.lacking_after(lacking, plates.size)
}

proof fn seen_joins(chef: Chef, front: [Dish], back: [Dish], skipped: Int) {
  require skipped >= 0

  spec first = chef.seen(front, skipped)
  claim chef.seen(front + back, skipped)
    == first + chef.seen(back, skipped + first.size * chef.handful - front.size)

  decreases max(front.size + back.size - skipped, 0)

  if skipped < front.size + back.size { seen_joins(chef, front, back, skipped + chef.handful) }
}

pub proof fn encoded_joins(recipes: Recipes, front: [Dish], back: [Dish], lacking: Int) {
  require 0 <= lacking < recipes.handful

  spec next = recipes.lacking_after(lacking, front.size)
  claim recipes.chef.seen(front + back, lacking)
    == recipes.chef.seen(front, lacking) + recipes.chef.seen(back, next)
  claim recipes.encoded(front + back, lacking)
    == recipes.encoded(front, lacking) + recipes.encoded(back, next)

  seen_joins(recipes.chef, front, back, lacking)
  handfuls_are_whole(recipes, front, lacking)
  packed_joins(recipes.alphabet, recipes.chef.seen(front, lacking), recipes.chef.seen(back, next))
}

// The plates that are appended in the steps that have these codes.
pub spec fn Recipes.plates_for(self, input: [Bool]) -> [Dish] {
  @chef.appends(@alphabet.unpacked(input))
}

pub spec fn Recipes.weight(self, input: [Bool]) -> Int { @plates_for(input).size }

// Whether the input is the codes of whole steps that a table may make, which append `output`.
pub spec fn Recipes.works(self, input: [Bool], lacking: Int, output: [Bool]) -> Bool {
  opaque

  dishes = @alphabet.unpacked(input)
  0 <= lacking < @handful
    and input.size == dishes.size * @alphabet.width
    and (every dish in dishes {
      @chef.has_rule(dish) and @chef.rule(dish).size <= @longest_quick
    })
    and output == @encoded(@plates_for(input), lacking)
}

// The same, with the output in a number.
pub spec fn Recipes.yields(self, input: [Bool], lacking: Int, codes: u64, count: Int) -> Bool {
  fits(codes, count) and @works(input, lacking, bits_of(codes, count))
}

proof fn one_code_works(recipes: Recipes, input: [Bool], dish: Dish, lacking: Int) {
  require input.size == recipes.alphabet.width and recipes.alphabet.dish_of(input) == dish
  require recipes.chef.has_rule(dish) and recipes.chef.rule(dish).size <= recipes.longest_quick
  require 0 <= lacking < recipes.handful
  claim recipes.works(input, lacking, recipes.encoded(recipes.chef.rule(dish), lacking))
  claim recipes.weight(input) == recipes.chef.rule(dish).size
}

pub proof fn works_join(
  recipes: Recipes,
  a: [Bool],
  lacking: Int,
  a_output: [Bool],
  b: [Bool],
  b_output: [Bool],
) {
  spec next = recipes.lacking_after(lacking, recipes.weight(a))

  require recipes.works(a, lacking, a_output) and recipes.works(b, next, b_output)

  claim recipes.works(a + b, lacking, a_output + b_output)
  claim recipes.weight(a + b) == recipes.weight(a) + recipes.weight(b)
  claim recipes.lacking_after(lacking, recipes.weight(a + b))
    == recipes.lacking_after(next, recipes.weight(b))

  unpacked_joins(recipes.alphabet, a, b)
  encoded_joins(recipes, recipes.plates_for(a), recipes.plates_for(b), lacking)
  lacking_adds_up(recipes, lacking, recipes.weight(a), recipes.weight(b))
}

pub proof fn yields_join(
  recipes: Recipes,
  a: [Bool],
  lacking: Int,
  a_codes: u64,
  a_count: Int,
  b: [Bool],
  b_codes: u64,
  b_count: Int,
) {
  spec next = recipes.lacking_after(lacking, recipes.weight(a))

  require recipes.yields(a, lacking, a_codes, a_count) and recipes.yields(b, next, b_codes, b_count)
  require a_count + b_count <= 64

  claim recipes.yields(a + b, lacking, bits.joined(a_codes, a_count, b_codes), a_count + b_count)
  claim recipes.weight(a + b) == recipes.weight(a) + recipes.weight(b)
  claim recipes.lacking_after(lacking, recipes.weight(a + b))
    == recipes.lacking_after(next, recipes.weight(b))

  works_join(recipes, a, lacking, bits_of(a_codes, a_count), b, bits_of(b_codes, b_count))
  bits.bits_join(a_codes, a_count, b_codes, b_count)
}

// Whether the steps for the first `count` bits of `before` leave `after`, which then lacks `next`.
pub spec fn Recipes.has_worked(
  self,
  before: [Bool],
  lacking: Int,
  count: Int,
  after: [Bool],
  next: Int,
) -> Bool {
  0 <= count <= before.size
    and before[count..].is_prefix_of(after)
    and @works(before[..count], lacking, after[before.size - count..])
    and next == @lacking_after(lacking, @weight(before[..count]))
}

pub proof fn work_starts(recipes: Recipes, before: [Bool], lacking: Int) {
  require 0 <= lacking < recipes.handful
  claim recipes.has_worked(before, lacking, 0, before, lacking)
}

pub proof fn work_goes_on(
  recipes: Recipes,
  before: [Bool],
  lacking: Int,
  count: Int,
  now: [Bool],
  next: Int,
  more: Int,
  output: [Bool],
) {
  require recipes.has_worked(before, lacking, count, now, next) and 0 <= more <= before.size - count
  require recipes.works(now[..more], next, output)
  claim recipes.has_worked(
    before,
    lacking,
    count + more,
    now[more..] + output,
    recipes.lacking_after(next, recipes.weight(now[..more])),
  )

  works_join(recipes, before[..count], lacking, now[before.size - count..], now[..more], output)
}
