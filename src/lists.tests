const no_room = "the lists need too much memory"
const nested = "a list can't hold a list"

test "a list's items can be read, replaced, added and removed" {
  var lists = Lists.new(9)
  list = lists.make([:number(3), :truth(true)])
  other = lists.make([:number(8)])
  lists.replace(list, :number(0), :number(4))
  lists.push(list, :nothing)
  expect lists.length(list) == 3 and lists.item(list, :number(1)) == :truth(true)
  expect List.filled_by(3, _ => lists.pop(list)) == [:nothing, :truth(true), :number(4)]
  expect lists.pop(list) fails Fault { message: "can't pop from an empty list" }
  expect lists.item(other, :number(0)) == :number(8) and lists.places == 3
}

test "a position has to be inside the list" {
  var lists = Lists.new(9)
  list = lists.make([:nothing, :nothing, :nothing])
  expect lists.item(list, :number(3)) fails Fault {
    message: "position 3 is outside a list of length 3",
  }

  expect lists.replace(list, :number(-1), :nothing) fails Fault {
    message: "position -1 is outside a list of length 3",
  }

  expect lists.item(list, :number(each(Int.min_value(), Int.max_value()))) fails Fault { .. }
}

test "a list keeps its places until its last holder lets go" {
  var lists = Lists.new(3)
  list = lists.make([:nothing])
  lists.push(list, :nothing)
  lists.hold(list)
  lists.release(list)
  expect lists.push(list, :nothing) fails Fault { message: no_room }
  expect lists.make([]) fails Fault { message: no_room }
  lists.release(list)
  expect lists.places == 0
  expect lists.make([:nothing, :nothing, :nothing]) fails Fault { message: no_room }

  // The id is used again, so that making lists in a loop takes no more memory.
  expect lists.make([:nothing, :nothing]) == list
}

test "any other error comes before a lack of places" {
  var lists = Lists.new(1)
  list = lists.make([])
  expect lists.make([:nothing, list]) fails Fault { message: nested }
  expect lists.push(list, list) fails Fault { message: nested }
  expect lists.push(:nothing, list) fails Fault { message: "expected a list, but got nothing" }
}
