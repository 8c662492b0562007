// The plate that a verdict names, when a row is cut short.
import server/scenarios { run_command }
import ../main { Plates, letters, packing_rule, printed, refused, with_puzzle }
import ../notation

const miso = """
  task: Serve a tuna and an egg for each roll, and finish with miso.
  take: 1
  belt: 2000
  steps: 1000
  order: RR W => ?
  order: R*20 W => ?
  order: R*20 S => ?
  order: R*600 G => ?
  order: R*20 => ?
  order: K => M
  solution: R -> TE; W -> M; S -> M; G -> M; K -> M
  """

const miso_slips = "R -> TE; W -> F; S ->; G -> MM; K -> MF*20\n"

test "check names the first wrong plate, if a row is cut short" with scenarios {
  cut = "TETETETETETETETETETETETETETETE ..."
  expected = """
     #  order    wanted                              verdict
     1  RRW      TETEM                               wrong dish: got TETEF
     2  R*20 W   {cut}  wrong dish: got {cut} (plate 41: got F, wanted M)
     3  R*20 S   {cut}  wrong dish: got {cut} (plate 41: got nothing, wanted M)
     4  R*600 G  {cut}  wrong dish: got {cut} (plate 1,202: got M, wanted nothing)
     5  R*20     {cut}  served in 20 steps
     6  K        M                                   wrong dish: got {"MF".repeat(15)} ... (plate 2: got F, wanted nothing)

    Served 1 of 6 orders. Not solved yet.
    To see the first that went wrong: sushi watch miso.puzzle FILE
    For a nudge: sushi hint miso.puzzle
    """
  with_puzzle("miso.puzzle", miso, () => {
    expect run_command("check miso.puzzle -", input: miso_slips) == printed(1, expected)
  })
}

test "watch names the first wrong plate, if a row is cut short" with scenarios {
  expected = """
    Order 2 of 6 wants TETETETETETETETETETETETETETETE ....

    step  plates  belt                                            chef
      21      41   TETETETETETETETETETETETETETETETETETETETEF...   stops: no rule for tuna
    wrong dish: got TETETETETETETETETETETETETETETE ... (plate 41: got F, wanted M)
    """
  with_puzzle("miso.puzzle", miso, () => {
    expect run_command("watch miso.puzzle - --order 2 --from 21", input: miso_slips)
      == printed(1, expected)
  })
}

test "a refused solution's first wrong plate is named, if a row is cut short" with scenarios {
  text = "task: Tuna and egg.\ntake: 1\nbelt: 90\nsteps: 100\norder: R*20 W => TE*20 G\n"
    + "solution: R -> TE; W -> M\n"
  cut = "TETETETETETETETETETETETETETETE ..."
  message = "the puzzle's solution fails order 1 (R*20 W => {cut}): "
    + "wrong dish: got {cut} (plate 41: got M, wanted G)"
  with_puzzle("slip.puzzle", text, () => {
    expect run_command("hint slip.puzzle") == refused(message)
  })
}

// The first plate that differs, worked out on plain text.
fn plain_difference(got: Str, wanted: Str) -> Text {
  var at: Size = 0
  while got.get(at) == wanted.get(at) { at += 1 }
  names = [got, wanted].map(row => if at < row.size { row[at..at + 1] } else { "nothing" })
  "(plate {(at + 1).with_commas()}: got {names[0]}, wanted {names[1]})"
}

type Copies = Int where 0 <= it <= 20

// Both rows begin with the copies of a word.
test "a wrong dish can always be told from the wanted one" (
  word: Plates,
  copies: Copies,
  got_end: Plates,
  wanted_end: Plates,
) with scenarios {
  front = "ET{letters(word)}".repeat(copies)
  (got, wanted) = ("{front}{letters(got_end)}", "{front}{letters(wanted_end)}")
  (side, unused) = each((wanted[..], ""), ("?", ""), ("?", packing_rule))
  text =
    "task:\ntake: 1\nbelt: 200\nsteps: 1\norder: W => {side}\nsolution: W -> {wanted}; {unused}"
  with_puzzle("my.puzzle", text, () => {
    lines = run_command("watch my.puzzle -", input: "W -> {got}").stdout.lines()
    verdict = lines[lines.size - 1]
    if got == wanted {
      expect verdict == "served in 1 step"
    } else if lines[0].contains("...") or verdict.contains("...") {
      expect verdict.ends_with(" {plain_difference(got, wanted)}")
    } else {
      shown = verdict.trim_prefix("wrong dish: got ").trim_prefix("nothing")
      expect notation.parse_row(shown) == notation.parse_row(got)
    }
  })
}
