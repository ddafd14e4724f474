// The rules for a name or a figure, whether it's in the plan's file or typed on the screen. The
// text comes without the spaces around it.
import ./division { Credits, Weight, max_weight }
import ./plan { Unaffordable }
import ./tree { Needs }

// The columns of the plan's file that can also be typed into a form.
pub table Column | may_be_empty: Bool {
  name           | false
  weight         | false
  request        | false
  minimum        | true
  ceiling        | true
  credits        | false
}

pub data Mistake { message: Text }

fn mistake(column: Str, problem: Str) -> Mistake { Mistake { message: "\"{column}\" {problem}" } }

pub fn read_name(column: Str, name: Str) -> Text {
  if name.is_empty() { fail mistake(column, "is empty") }

  // A line break could forge a line of the statement.
  if name.chars.any(char => char.is_unsafe_to_print()) {
    fail mistake(column, "has a line break or a control character")
  }

  name
}

pub fn read_weight(digits: Str) -> Weight {
  Weight.of(read_number("weight", digits))
    else fail mistake("weight", "has to be from 1 to {max_weight.with_commas()}")
}

pub fn read_needs(request_digits: Str, minimum_digits: Str, ceiling_digits: Str) -> Needs {
  request = read_number("request", request_digits)
  minimum = read_optional_number("minimum", minimum_digits) else 0
  ceiling = read_optional_number("ceiling", ceiling_digits)
  if ceiling is some(most) and minimum > most {
    fail Mistake { message: "the minimum is above the ceiling" }
  }

  Needs { request, minimum, ceiling }
}

pub fn read_number(column: Str, digits: Str) -> Credits {
  read_optional_number(column, digits) else fail mistake(column, "is empty")
}

fn read_optional_number(column: Str, digits: Str) -> Credits? {
  if digits.is_empty() { return none }
  if not digits.bytes.all(byte => byte.is_digit()) {
    fail mistake(column, "has to be a whole number, in digits alone")
  }

  number = digits.to_int() else fail mistake(column, "is too large")
  Credits(number)
}

pub fn explain(reason: Unaffordable) -> Mistake {
  Mistake {
    message: match reason {
      :guarantees(total, credits) => "the guarantees come to {total.with_commas()}, but the university has only {credits.with_commas()}"
      :requests => "the requests add up to more than {Int.max_value().with_commas()}"
    },
  }
}
