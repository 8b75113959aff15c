// The teaching language's values and operators. No value can grow, so one step of fuel only buys a
// bounded amount of time and memory. A list is only an id here, and lists.stet has its items.

// A function that returns no value gives `nothing`.
pub type Value =
  | number(Int)
  | truth(Bool)
  | text(Frozen<Text>)
  | nothing
  | list(id: Size)
  | cursor(next: Int)  // Where an unfinished `for` has got to. No expression gives one.

// What a list can hold.
pub type Item = Value where it is not :list(_) | :cursor(_)

// A mistake that only shows when the program runs.
pub data Fault { message: Text }

pub table Level | tightness: Int {
  either        | 1
  both          | 2
  comparison    | 3
  sum           | 4
  product       | 5
}

// A symbol comes before any that it starts with, so that `<=` isn't read as `<`.
pub table Operator | symbol: Str | level: Level {
  equal            | "=="        | :comparison
  unequal          | "!="        | :comparison
  at_most          | "<="        | :comparison
  at_least         | ">="        | :comparison
  less             | "<"         | :comparison
  greater          | ">"         | :comparison
  plus             | "+"         | :sum
  minus            | "-"         | :sum
  times            | "*"         | :product
  divide           | "/"         | :product
  remainder        | "%"         | :product
}

pub fn print_to(item: Item, edit line: Text) {
  claim line.size == (old line).size + printed_size(item)

  match item {
    :number(number) => line.add("{number}")
    :truth(truth) => line.add("{truth}")
    :text(text) => line.add(text)
    :nothing => line.add("nothing")
    :list(_) | :cursor(_) => never
  }
}

pub fn printed_size(item: Item) -> Size {
  match item {
    :number(number) => number_size(number)
    :truth(truth) => "{truth}".size
    :text(text) => text.size
    :nothing => "nothing".size
    :list(_) | :cursor(_) => never
  }
}

// Each item that goes into a list is measured, so this doesn't build the number's text.
fn number_size(number: Int) -> Size {
  claim result == signed_decimal(number).size

  var size = if number < 0 { 2 } else { 1 }, rest = number / 10
  while rest != 0 {
    invariant signed_decimal(number).size
      == size + (if rest == 0 { 0 } else { decimal(rest.abs()).size })

    size += 1
    rest /= 10
  }

  size
}

fn Value.kind(self) -> Str {
  match self {
    :number(_) => "a number"
    :truth(_) => "true or false"
    :text(_) => "text"
    :nothing => "nothing"
    :list(_) => "a list"
    :cursor(_) => panic("no expression gives a cursor")
  }
}

pub fn Value.as_truth(self) -> Bool {
  :truth(truth) = self else fail Fault { message: "expected true or false, but got {@kind()}" }
  truth
}

pub fn Value.as_number(self) -> Int {
  :number(number) = self else fail Fault { message: "expected a number, but got {@kind()}" }
  number
}

pub fn Value.as_list(self) -> Size {
  :list(id) = self else fail Fault { message: "expected a list, but got {@kind()}" }
  id
}

pub fn Value.as_item(self) -> Item {
  if self is :list(_) { fail Fault { message: "a list can't hold a list" } }
  self
}

pub fn Value.negated(self) -> Value { number_result(0.checked_sub(@as_number())) }

pub fn Operator.apply(self, left: Value, right: Value) -> Value {
  match self {
    :equal => :truth(are_equal(left, right))
    :unequal => :truth(not are_equal(left, right))
    :at_most => :truth(left.as_number() <= right.as_number())
    :at_least => :truth(left.as_number() >= right.as_number())
    :less => :truth(left.as_number() < right.as_number())
    :greater => :truth(left.as_number() > right.as_number())
    :plus => number_result(left.as_number().checked_add(right.as_number()))
    :minus => number_result(left.as_number().checked_sub(right.as_number()))
    :times => number_result(left.as_number().checked_mul(right.as_number()))
    :divide => quotient(left.as_number(), divisor(right))
    :remainder => :number(left.as_number().floor_mod(divisor(right)))
  }
}

fn are_equal(left: Value, right: Value) -> Bool {
  match (left, right) {
    (:number(a), :number(b)) => a == b
    (:truth(a), :truth(b)) => a == b
    (:text(a), :text(b)) => a == b
    else => fail Fault { message: "can't compare {left.kind()} with {right.kind()}" }
  }
}

fn divisor(value: Value) -> Int {
  number = value.as_number()
  if number == 0 { fail Fault { message: "division by zero" } }
  number
}

// Dividing by -1 is the one case that can overflow.
fn quotient(left: Int, right: Int) -> Value {
  if right == -1 { Value.number(left).negated() } else { :number(left.floor_div(right)) }
}

fn number_result(number: Int?) -> Value {
  :number(number else fail Fault { message: "the result is too large for a 64-bit number" })
}
