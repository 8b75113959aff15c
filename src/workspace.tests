import ./printing { text_of }
import ./values { Fault }

fn number(n: Int) -> Op { :push(:number(n)) }

fn Outcome.text(self) -> Text? {
  if self is :printed(part) { text_of(part) } else { none }
}

test "variables keep their values from line to line" {
  var workspace = Workspace.new(max_list_places: 99)
  workspace.enter(0, 2)
  expect workspace.run([number(7), :store(1)]) == :done
  expect workspace.run([:load(1), number(2), :apply(:minus), :load(1), :print(2, ends_line: true)])
      .text()
    == "5 7"
}

test "a line goes on after its call, which has variables of its own" {
  line: List<Op> = [number(3), :call(9), :load(0), :print(2, ends_line: true)]
  var workspace = Workspace.new(max_list_places: 99)
  workspace.enter(0, 1)
  expect workspace.run([number(1), :store(0)]) == :done
  expect workspace.run(line) == :call(9)
  workspace.enter(1, 1)
  expect workspace.run([:load(0), :negate, :set_result]) == :done
  workspace.leave()
  expect workspace.run(line).text() == "-3 1"

  // The first call's result doesn't linger.
  expect workspace.run(line) == :call(9)
  workspace.enter(1, 1)
  workspace.leave()
  expect workspace.run(line).text() == "nothing 1"
}

test "a condition has to be true or false" {
  var workspace = Workspace.new(max_list_places: 99)
  expect workspace.run([:push(:truth(true)), :test]) == :done
  expect workspace.run([:push(:truth(true)), :invert, :test]) == :condition_false
  expect workspace.run([number(1), :test]) fails Fault {
    message: "expected true or false, but got a number",
  }
}
