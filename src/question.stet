// The question on the rules page that asks for a night's number.
import ./campaign { Number }

pub type Digit = Int where 0 <= it <= 9

const most_digits = 2

pub type Question {
  pub readonly digits: List<Digit> = [],
  // Whether the last answer was no night, and nothing has been typed since.
  pub readonly is_refused: Bool = false,
}

pub fn Question.new() -> Question { Question {} }

pub fn Question.type_digit(edit self, digit: Digit) {
  if @digits.size < most_digits { @digits.push(digit) }
  @is_refused = false
}

pub fn Question.erase(edit self) { _ = @digits.pop() }

// The night that has been typed. If there's none, the question is asked afresh.
pub fn Question.answer(edit self) -> Number? {
  var typed = 0
  for digit in @digits { typed = typed * 10 + digit }
  number = Number.of(typed)
  if number is none { self = Question { is_refused: true } }
  number
}
