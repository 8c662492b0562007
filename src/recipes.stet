// A shift's rules, in codes. Which of a rule's plates the chef will see depends on how many the
// belt's last handful is lacking, so each rule is written out for every such number.
import ./alphabet { Alphabet, packed_joins, unpacked_joins }
import ./bits { BitCount, Bits, bits_of, fits, has_one_number }
import ./chef { Chef, Handful }
import ./leaps { max_chunk_bits }
import ./menu { Dish }
import ./shift { Shift }

part proofs/recipes

// A rule's `size` is `handfuls * handful + extra`. Its codes start at `offset` in `appended`, with
// those that are seen if nothing is lacking, then those that are if one plate is, and so on.
pub data Recipe { offset: Size, size: Size, handfuls: Size, extra: Size }

pub type Recipes {
  pub readonly chef: read Chef,
  pub readonly handful: Handful,
  pub readonly alphabet: Alphabet,
  pub readonly by_code: List<Recipe?>,
  pub readonly appended: Bits,
  pub readonly longest: Size,
  pub readonly longest_quick: Size,  // the longest that fits in a table. Others take a single step
}
  claim @handful == @chef.handful
    and @appended.is_valid()
    and @by_code.size == @alphabet.dishes.size
  claim every code, dish in @alphabet.dishes {
    is_recipe_for(@chef, @alphabet, @appended.items(), @by_code[code], dish)
      and @chef.rule(dish).size <= @longest
  }

pub fn Recipes.new(shift: Shift) -> Recipes {
  claim identical(result.chef, shift.chef) and result.alphabet.is_for(shift)

  chef = shift.chef
  alphabet = Alphabet.new(shift)
  var by_code = List<Recipe?>(), appended = Bits.new(), longest: Size = 0, longest_quick: Size = 0
  for code, dish in alphabet.dishes {
    invariant appended.is_valid() and by_code.size == code
    invariant every i in 0..code {
      is_recipe_for(chef, alphabet, appended.items(), by_code[i], alphabet.dishes[i])
        and chef.rule(alphabet.dishes[i]).size <= longest
    }

    rule = chef.rules.get(dish) else {
      by_code.push(none)
      continue
    }

    size = rule.plates.size
    longest = max(longest, size)
    if size.ceil_div(chef.handful) * alphabet.width <= max_chunk_bits {
      longest_quick = max(longest_quick, size)
    }

    spec before = appended.items()
    recipe = write_out(chef, alphabet, rule.plates, edit appended)
    prove every i in 0..code {
      is_recipe_for(chef, alphabet, appended.items(), by_code[i], alphabet.dishes[i])
    } by {
      recipes_stay(chef, alphabet, before, appended.items(), by_code[i], alphabet.dishes[i])
    }

    by_code.push(recipe)
  }

  Recipes { chef, handful: chef.handful, alphabet, by_code, appended, longest, longest_quick }
}

// Appends the codes for one rule.
fn write_out(chef: Chef, alphabet: Alphabet, plates: [Dish], edit appended: Bits) -> Recipe {
  proved require appended.is_valid() and alphabet.knows(plates)
  claim appended.is_valid() and (old appended).items().is_prefix_of(appended.items())
  claim is_recipe(chef, alphabet, appended.items(), result, plates)

  (size, handful) = (plates.size, chef.handful)
  recipe = Recipe { offset: appended.size(), size, handfuls: size / handful, extra: size % handful }
  for lacking in 0..min(handful, size) {
    invariant appended.items() == (old appended).items() + laid_out(chef, alphabet, plates, lacking)

    spec earlier = appended.items()
    spec seen = chef.seen(plates, lacking)
    var position = lacking
    spec var count = 0
    while position < size {
      invariant position == lacking + count * handful and 0 <= count <= seen.size
      invariant appended.is_valid() and appended.items() == earlier + alphabet.packed(seen[..count])
      decreases max(size - position, 0)

      proof packed_joins(alphabet, seen[..count], [seen[count]])
      appended.push(alphabet.code(plates[position]), alphabet.width)
      position += handful
      spec count += 1
    }

    prove count == seen.size
  }

  proof layout_is_recipe(chef, alphabet, (old appended).items(), recipe, plates)
  recipe
}

// Returns where the codes that the recipe appends to a tape are, and how many bits they take.
pub inline fn Recipes.place(self, recipe: Recipe, lacking: Size) -> (Size, Size) {
  claim result.0 == recipe.start(lacking, @alphabet.width)
  claim result.0 + result.1 == recipe.start(lacking + 1, @alphabet.width)

  skipped = lacking * recipe.handfuls + min(lacking, recipe.extra)
  width = @alphabet.width
  (recipe.offset + skipped * width, (recipe.handfuls + Int(lacking < recipe.extra)) * width)
}

// What one step does: it appends `count` bits of codes, out of `plates` in all.
pub data Effect { codes: u64, count: BitCount, plates: Size }

// Returns none for a step that a table can't make, such as one at which the chef stops.
pub fn Recipes.effect(self, code: Size, lacking: Size) -> Effect? {
  proved require lacking < @handful and fits(u64(code), @alphabet.width)
  spec input = bits_of(u64(code), @alphabet.width)
  claim if result is some(effect) {
    @yields(input, lacking, effect.codes, effect.count) and effect.plates == @weight(input)
  }

  recipe = try (try @by_code.get(code))
  if recipe.size > @longest_quick { return none }
  proof has_one_number(u64(code), input)
  proof one_code_works(self, input, @alphabet.dishes[code], lacking)
  proof recipe_has_codes(self, code, recipe, lacking)
  (from, count) = @place(recipe, lacking)
  Effect { codes: @appended.read(from, count), count, plates: recipe.size }
}
