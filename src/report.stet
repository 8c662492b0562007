// Puts the ends of runs into words.
import ./menu { Dish }
import ./notation { Excerpt, excerpt, write_row }
import ./puzzle { Outcome, Wanted }
import ./row { Difference, Row }
import ./shift { Ending, Shift }

const row_width = 30
const no_plates = "nothing"

pub fn ending_text(shift: Shift, ending: Ending) -> Text {
  match ending {
    :stopped(steps, plates) => "{stop_text(steps)} {plates_excerpt(plates).text}"
    :overflowed(steps) => "overflowed: {overflow_text(shift, steps)}"
    :looping(first, again) => "looping: {loop_text(first, again)}"
    :out_of_time => "out of time: {timeout_text(shift)}"
  }
}

// Writes the line that `ending_text` gives for a stop, but with all of its plates.
pub fn write_whole_stop(steps: Size, plates: Row, write: fn(Str)) {
  write("{stop_text(steps)} ")
  if plates.size == 0 { write(no_plates) } else { write_row(plates, write) }
  write("\n")
}

pub fn outcome_text(wanted: Wanted<Row>, outcome: Outcome) -> Text {
  :stopped(steps, plates) = outcome.ending else return ending_text(outcome.shift, outcome.ending)
  :wrong_dish(difference) = outcome.verdict else return "served in {steps_text(steps)}"
  got = plates_excerpt(plates)
  if got.is_cut or wanted_excerpt(wanted).is_cut {
    "wrong dish: got {got.text} {difference_text(difference)}"
  } else {
    "wrong dish: got {got.text}"
  }
}

fn difference_text(difference: Difference) -> Text {
  number = (difference.position + 1).with_commas()
  "(plate {number}: got {plate_text(difference.got)}, wanted {plate_text(difference.wanted)})"
}

fn plate_text(plate: Dish?) -> Text {
  if plate is some(dish) { "{Char(dish.letter())}" } else { no_plates }
}

fn stop_text(steps: Size) -> Text { "stopped after {steps_text(steps)} with" }

fn overflow_text(shift: Shift, steps: Size) -> Text {
  "step {(steps + 1).with_commas()} needs room for more than {count_text(shift.capacity, "plate")}"
}

fn loop_text(first: Size, again: Size) -> Text {
  earlier = if first == 0 { "at the start" } else { "after step {first.with_commas()}" }
  "after step {again.with_commas()} the belt is as it was {earlier}"
}

fn timeout_text(shift: Shift) -> Text { "still working after {steps_text(shift.allowance)}" }

pub fn plates_excerpt(plates: Row) -> Excerpt {
  if plates.size == 0 { return Excerpt { text: no_plates, is_cut: false } }
  excerpt(plates, row_width)
}

pub fn wanted_excerpt(wanted: Wanted<Row>) -> Excerpt {
  match wanted {
    :spelled(plates) => plates_excerpt(plates)
    :left_by(answer) => answer.excerpt
  }
}

pub fn steps_text(steps: Int) -> Text { count_text(steps, "step") }

pub fn count_text(count: Int, noun: Str) -> Text { count.with_noun(noun, "{noun}s") }
