test "powers bind most tightly and group from the right, and the rest from the left" {
  (text, value) = each(
    ("n", 7),
    ("((007))", 7),
    ("(2+3*n^2)", 149),
    ("((2+3)*n)", 35),
    ("(2^3^2)", 512),
    ("(2^3*2)", 16),
    ("(20-n-3)", 10),
    ("(20-n+3)", 16),
    ("(100/n/2)", 7),
    ("(n/2*2)", 6),
    ("(3*n%4*2)", 2),
    ("(n%2*(3*n+1)/2+(1-n%2)*n/2)", 11),
    ("(0^0)", 1),
    ("(0^10^18+1^10^18)", 1),
    ("(10^18)", max_value),
    ("(1000000000000000000)", max_value),
  )
  expect evaluate(text, 7) == value
}

test "a value that's out of range is refused, even along the way" {
  (text, mistake) = each(
    ("(1/(n-7))", BadValue.division_by_zero),
    ("(0%0)", BadValue.division_by_zero),
    ("(n-8+1)", BadValue.negative),
    ("(10^18+1-n)", BadValue.too_large),
    ("(0*1000000000000000001)", BadValue.too_large),
    ("(0*99999999999999999999)", BadValue.too_large),
    ("(2^32*2^32)", BadValue.too_large),
    ("(2^64)", BadValue.too_large),
    ("(n^10^18)", BadValue.too_large),
  )
  expect evaluate(text, 7) fails BadValue(found) and found == mistake
}

test "anything but n or one whole formula in parentheses is malformed" {
  texts = ", N nn n+1 2*n (n)+(1) (n)(n) (n)) ((n) ( ) () (n+) (-1) (+1) (2n) (n2) (2**n) (1.5) (é)"
  for text in texts.words().list() + ["", "(n + 1)"] { expect evaluate(text, 7) fails Malformed {} }
}

test "a formula may be as deep as a file has room for" {
  expect evaluate("{"(".repeat(500_000)}n{")".repeat(500_000)}", 7) == 7
  expect evaluate("(n{"^1".repeat(500_000)})", 7) == 7
}

type Digit = Int where 0 <= it <= 9
type Tree = n | small(Digit) | large(Value) | node(Tree, Operator, Tree)

// The ranks are written out again, so that a slip in the table shows.
fn Tree.tightness(self) -> Int {
  match self {
    :node(_, :plus | :minus, _) => 0
    :node(_, :times | :quotient | :remainder, _) => 1
    :node(_, :power, _) => 2
    else => 3
  }
}

// This has only the parentheses that are needed, where at least `tightness` is called for.
fn Tree.text(self, tightness: Int) -> Text {
  own = @tightness()
  text = match self {
    :n => "n"
    :small(number) => "{number}"
    :large(number) => "{number}"
    :node(left, :power, right) => "{left.text(own + 1)}^{right.text(own)}"
    :node(left, operator, right) => "{left.text(own)}{Char(operator.symbol)}{right.text(own + 1)}"
  }

  if own < tightness { "({text})" } else { text }
}

fn Tree.value(self, n: Value) -> i128? {
  value: i128 = match self {
    :n => n
    :small(number) => number
    :large(number) => number
    :node(left, operator, right) =>
      try plain_result(try left.value(n), operator, try right.value(n))
  }

  if 0 <= value <= max_value { value } else { none }
}

fn plain_result(a: i128, operator: Operator, b: i128) -> i128? {
  match operator {
    :plus => a + b
    :minus => a - b
    :times => a * b
    :quotient => if b == 0 { none } else { a / b }
    :remainder => if b == 0 { none } else { a % b }
    :power => {
      // After 64 factors, a power has either settled at 0 or 1, or is too large.
      var product: i128 = 1
      for _ in 0..min(Int(b), 64) {
        if product <= max_value { product *= a }
      }

      product
    }
  }
}

test "a formula comes to what its tree does" (tree: Tree, large: Value) {
  n = each(0, 1, 2, 5, large)
  if tree.value(n) is some(value) {
    expect evaluate("({tree.text(0)})", n) == Int(value)
  } else {
    expect evaluate("({tree.text(0)})", n) fails BadValue(_)
  }
}

test "any mix of symbols is worked out or refused" (picks: List<u8>) {
  symbols = "()n019+-*/%^"
  _ = evaluate(
    "({picks.map(pick => "{Char(symbols[pick % symbols.size])}").join("")})",
    2,
  ) catch _ {
    0
  }
}
