// Works out a count such as (n%2*(3*n+1)/2).

pub const max_value = 1_000_000_000_000_000_000

// Every number in a formula has to be in this range, and so does every result along the way.
pub type Value = Int where 0 <= it <= max_value

pub type Malformed {}

pub table BadValue | message: Str {
  division_by_zero | "divides by zero"
  negative         | "goes below 0"
  too_large        | "goes above 10^18"
}

// An operator with a higher rank binds more tightly.
table Operator | symbol: u8 | rank: Int {
  plus         | '+'        | 1
  minus        | '-'        | 1
  times        | '*'        | 2
  quotient     | '/'        | 2
  remainder    | '%'        | 2
  power        | '^'        | 3
}

// What has been begun, and is waiting for the value that's being read.
type Pending = parenthesis | operation(left: Value, Operator)

const digits = ascii_set("0123456789")

// Takes `n`, or a formula in parentheses. It keeps its own stack, so that they can nest to any
// depth.
pub fn evaluate(text: Str, n: Value) -> Value {
  var pending = List<Pending>(), at: Size = 0
  if text == "n" { return n }
  if not text.starts_with("(") { fail Malformed {} }
  loop {
    while text.get(at) == '(' {
      pending.push(:parenthesis)
      at += 1
    }

    var value = read_operand(text, edit at, n)
    while text.get(at) == ')' {
      value = settle(edit pending, value, 0)
      pending.pop()
      at += 1
      if pending.is_empty() {
        if at < text.size { fail Malformed {} }
        return value
      }
    }

    operator = Operator.all.first_where(each => text.get(at) == each.symbol) else fail Malformed {}
    at += 1

    // Powers group from the right, and nothing binds more tightly, so they settle nothing.
    if operator is not :power { value = settle(edit pending, value, operator.rank) }
    pending.push(:operation(value, operator))
  }
}

fn read_operand(text: Str, edit at: Size, n: Value) -> Value {
  if text.get(at) == 'n' {
    at += 1
    return n
  }

  start = at
  at = text.skip(start, digits)
  if at == start { fail Malformed {} }
  checked(text[start..at].to_int())
}

// Finishes the operations of at least this rank, back to the latest open parenthesis.
fn settle(edit pending: List<Pending>, right: Value, rank: Int) -> Value {
  var value = right
  while pending.last() is some(:operation(left, operator)) and operator.rank >= rank {
    value = operator.apply(left, value)
    pending.pop()
  }

  value
}

spec fn Operator.exact(self, left: Int, right: Int) -> Int? {
  require right >= 0

  match self {
    :plus => left + right
    :minus => left - right
    :times => left * right
    :quotient => if right == 0 { none } else { left.floor_div(right) }
    :remainder => if right == 0 { none } else { left.floor_mod(right) }
    :power => left.power(right)
  }
}

fn Operator.apply(self, left: Value, right: Value) -> Value {
  // Nothing wraps round or is cut off, and only a result that's out of range is refused.
  claim if @exact(left, right) is some(exact) and 0 <= exact <= max_value {
    succeeds and result == exact
  } else {
    fails
  }

  if self is :quotient | :remainder and right == 0 { fail BadValue.division_by_zero }
  checked(match self {
    :plus => left + right
    :minus => left - right
    :times => left.checked_mul(right)
    :quotient => left / right
    :remainder => left % right
    :power => left.checked_pow(right)
  })
}

// `number` is none if it's too large even for an Int.
fn checked(number: Int?) -> Value {
  exact = number else fail BadValue.too_large
  if exact < 0 { fail BadValue.negative }
  Value.of(exact) else fail BadValue.too_large
}
