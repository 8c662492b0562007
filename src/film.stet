// Shows a run step by step, with a line for each belt:
//
//   step  plates  belt        chef
//      0       5  [RR]RRR...  R -> T
import ./belt { Belt }
import ./menu { Dish }
import ./notation { excerpt }
import ./report { steps_text }
import ./row { Row }
import ./shift { Ending, Shift }

// A belt with more plates than this is drawn without its middle.
const max_cells = 44
const gap = " ~ "
const back_cells = 14
const front_cells = max_cells - gap.size - back_cells

const rule_width = 16

pub type Lines = Int where it >= 1

// Which part of the run to show: up to `lines` belts, starting with the one after `from` steps.
pub data Window { from: Size, lines: Lines, has_color: Bool = false }

// The run has already been made once, so its end is known. A window that starts past the end shows
// the last belt.
pub fn show(shift: Shift, take ending: Ending, window: Window, print: fn(Str)) {
  finale = Finale.new(shift, ending)
  last = finale.step
  first = min(window.from, last)
  last_shown = first + min(window.lines - 1, last - first)
  step_width = max("step".size, "{last_shown}".size)
  size_width = max("plates".size, "{shift.capacity}".size)
  cells = min(shift.capacity, max_cells)
  heading = "belt".pad_end(cells + 2)
  print("{"step".pad_start(step_width)}  {"plates".pad_start(size_width)}  {heading}  chef")

  var belt = shift.belt_after(first)
  for step in first..=last_shown {
    counts = "{"{step}".pad_start(step_width)}  {"{belt.size}".pad_start(size_width)}"
    taken = if shift.chef.is_done(belt) { 0 } else { shift.chef.handful }
    drawing = draw(belt, cells, taken, window.has_color)
    print("{counts}  {drawing}  {action(shift, belt)}{finale.remark(step)}")
    if step < last_shown { shift.replay_step(edit belt) }
  }

  if last_shown < last {
    print("... and {steps_text(last - last_shown)} more. To go on: --from {last_shown + 1}")
  }
}

// All that a film needs of an ending. It leaves out the plates, which may fill a whole belt.
data Finale { step: Size, note: Text = "", loop_start: Size? = none }

fn Finale.new(shift: Shift, take ending: Ending) -> Finale {
  match ending {
    :stopped(step, _) => Finale { step }
    :overflowed(step) => Finale { step, note: "  (no room!)" }
    :looping(first, step) => Finale { step, note: "  (same as step {first})", loop_start: first }
    :out_of_time => Finale { step: shift.allowance, note: "  (no time!)" }
  }
}

fn Finale.remark(self, step: Size) -> Text {
  if @loop_start == step { return "  (the loop starts here)" }
  if step == @step { @note } else { "" }
}

// Brackets go round the plates that the chef is about to take, and a dot is an empty place.
fn draw(belt: Belt, cells: Size, taken: Size, has_color: Bool) -> Text {
  is_cut = belt.size > cells
  front = if is_cut { front_cells } else { belt.size }
  var drawing = ""
  drawing.add(if taken > 0 { "[" } else { " " })
  for position in 0..front {
    drawing.add(plate(belt.at(position), has_color))
    if position + 1 == taken { drawing.add("]") }
  }

  if is_cut {
    drawing.add(gap)
    if front < taken <= belt.size - back_cells { drawing.add("]") }
    for position in belt.size - back_cells..belt.size {
      drawing.add(plate(belt.at(position), has_color))
      if position + 1 == taken { drawing.add("]") }
    }
  } else {
    drawing.add(".".repeat(cells - belt.size))
  }

  if taken == 0 { drawing.add(" ") }
  if cells == 1 { drawing.add(" ") }  // The heading is wider than this belt.
  drawing
}

fn plate(dish: Dish, has_color: Bool) -> Text {
  letter = Char(dish.letter())
  if has_color { "\u{1b}[38;5;{dish.color}m{letter}\u{1b}[0m" } else { "{letter}" }
}

fn action(shift: Shift, belt: Belt) -> Text {
  if belt.size < shift.chef.handful { return "stops: less than a handful" }
  dish = belt.at(0)
  rule = shift.chef.rules.get(dish) else return "stops: no rule for {dish.name}"
  "{Char(dish.letter())} -> {excerpt(Row.of(rule.plates), rule_width).text}".trim_end()
}
