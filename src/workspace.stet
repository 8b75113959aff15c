// Runs the student's own computations, a line at a time. A Workspace holds all that student code
// can read or change. The fuel and the counters aren't in it, and no operation can name them.
import ./lists { Lists }
import ./parts { Part, Printed }
import ./values { Operator, Value }

// These are written like calls, but they're part of their line, and cost no fuel.
pub table Builtin | parameter_count: Size {
  len             | 1
  push            | 2
  pop             | 1
}

// A `for` has three slots in a row: for its list or the end of its range, for its cursor, and for
// its variable. The second holds a cursor only while the loop is unfinished, which is how its line
// tells a later turn from the first.
pub data ForSlots { source: Size }

pub fn ForSlots.cursor(self) -> Size { @source + 1 }
pub fn ForSlots.variable(self) -> Size { @source + 2 }
pub fn ForSlots.end(self) -> Size { @source + 3 }

// A line's code is a list of these, for a stack machine. It can only skip forward.
pub type Op =
  | push(Value)
  | load(slot: Size)
  | store(slot: Size)
  | forget(first: Size, end: Size)  // Empties these slots. slots.stet says when, and why.
  | discard
  | negate
  | invert
  | apply(Operator)
  | skip_if(when: Bool, count: Size)  // Keeps the top value if it skips, and else drops it.
  | require_truth
  | make_list(count: Size)
  | read_item
  | replace_item
  | builtin(Builtin)
  | call(function: Size)
  | print(count: Size, ends_line: Bool)  // A `write` is a `print` that doesn't end its line.
  | test
  | skip_if_begun(ForSlots, count: Size)
  | begin_range(ForSlots)
  | begin_list(ForSlots)
  | next_turn(ForSlots)  // This is a `for`'s test.
  | set_result

// Why a line's code handed control back.
pub type Outcome =
  | done
  | condition_false
  | printed(Part)         // The line is done, and this is its output.
  | call(function: Size)  // The line goes on once the call has returned.

// The variables of one call start at `base` in the stack.
type Frame { base: Size, resume_at: Size }

// Each list in `stack` or `return_value` counts as one of that list's holders.
pub type Workspace {
  lists: Lists,
  stack: List<Value> = [],
  callers: List<Frame> = [],
  base: Size = 0,
  resume_at: Size = 0,
  return_value: Value = :nothing,
}

pub fn Workspace.new(max_list_places: Size) -> Workspace {
  Workspace { lists: Lists.new(max_list_places) }
}

// Whether the next `run` goes on with a line that has already started.
pub spec fn Workspace.is_mid_line(self) -> Bool { @resume_at > 0 }

// Whether this many calls are under way, and each but the first was made by a line that will go on.
pub spec fn Workspace.has_calls(self, count: Int) -> Bool {
  @callers.size == count and every at in 1..@callers.size { @callers[at].resume_at > 0 }
}

// Each unfinished call holds a place, and so does each of its variables and each value that waits.
pub fn Workspace.places(self) -> Int { @callers.size + @stack.size }

// Whether the calls, and all the values below the innermost one's, fit in this many places, now and
// after each return.
pub spec fn Workspace.fits_in(self, places: Int) -> Bool {
  @callers.size + @base <= places and every at, frame in @callers { at + frame.base <= places }
}

// Begins a call. Its arguments are on top of the stack, and become its first variables.
pub fn Workspace.enter(edit self, parameter_count: Size, variable_count: Size) {
  claim @callers == old @callers + [Frame { base: old @base, resume_at: old @resume_at }]
  claim not @is_mid_line() and @base <= @stack.size

  @callers.push(Frame { base: @base, resume_at: @resume_at })
  @base = @stack.size - parameter_count
  @resume_at = 0
  @stack.grow_to(@base + variable_count, :nothing)
}

// Ends a call, and hands its result to the line that made it.
pub fn Workspace.leave(edit self) {
  claim old @callers == @callers + [Frame { base: @base, resume_at: @resume_at }]

  caller = @callers.pop() else panic("only a call that was entered is left")
  @drop_from(@base)
  @stack.push(replace(edit @return_value, :nothing))
  @base = caller.base
  @resume_at = caller.resume_at
}

// Runs a line's code from its start, or from just after the call that it was waiting for.
pub fn Workspace.run(edit self, code: [Op]) -> Outcome {
  claim terminates
  claim @callers == old @callers and @base == old @base
  claim if succeeds { @is_mid_line() == (result is :call(_)) }

  var at: Int = replace(edit @resume_at, 0)
  while at < code.size {
    op = code[at]
    at += 1
    match op {
      :push(value) => @stack.push(value)
      :load(slot) => {
        @lists.hold(@stack[@base + slot])
        @stack.push(@stack[@base + slot])
      }
      :store(slot) => @set(slot, @pop())
      :forget(first, end) => @forget(first, end)
      :discard => @lists.release(@pop())
      :negate => @stack.push(@pop().negated())
      :invert => @stack.push(:truth(not @pop().as_truth()))
      :apply(operator) => {
        right = @pop()
        left = @pop()
        @stack.push(operator.apply(left, right))
      }
      :skip_if(when, count) => if @pop().as_truth() == when {
        @stack.push(:truth(when))
        at += count
      }
      :require_truth => @stack.push(:truth(@pop().as_truth()))
      :make_list(count) => @make_list(count)
      :read_item => @read_item()
      :replace_item => @replace_item()
      :builtin(builtin) => @run_builtin(builtin)
      :call(function) => {
        @resume_at = at
        return :call(function)
      }
      :print(count, ends_line) => return :printed(@pop_part(count, ends_line))
      :test => return if @pop().as_truth() { :done } else { :condition_false }
      :skip_if_begun(slots, count) => if @stack[@base + slots.cursor()] is :cursor(_) {
        at += count
      }
      :begin_range(slots) => @begin_range(slots)
      :begin_list(slots) => @begin_list(slots)
      :next_turn(slots) => return @next_turn(slots)
      :set_result => @return_value = @pop()
    }
  }

  :done
}

fn Workspace.make_list(edit self, count: Size) {
  first = @stack.size - count
  list = @lists.make(@stack[first..])
  @stack.truncate(first)
  @stack.push(list)
}

fn Workspace.read_item(edit self) {
  position = @pop()
  list = @pop()
  @stack.push(@lists.item(list, position))
  @lists.release(list)
}

fn Workspace.replace_item(edit self) {
  value = @pop()
  position = @pop()
  list = @pop()
  @lists.replace(list, position, value)
  @lists.release(list)
}

fn Workspace.run_builtin(edit self, builtin: Builtin) {
  first = @stack.size - builtin.parameter_count
  value: Value = match builtin {
    :len => :number(@lists.length(@stack[first]))
    :push => {
      @lists.push(@stack[first], @stack[first + 1])
      :nothing
    }
    :pop => @lists.pop(@stack[first])
  }

  @drop_from(first)
  @stack.push(value)
}

fn Workspace.begin_range(edit self, slots: ForSlots) {
  end = @pop()
  @set(slots.cursor(), :cursor(@pop().as_number()))
  @set(slots.source, :number(end.as_number()))
}

fn Workspace.begin_list(edit self, slots: ForSlots) {
  @set(slots.source, :list(@pop().as_list()))
  @set(slots.cursor(), :cursor(0))
}

fn Workspace.next_turn(edit self, slots: ForSlots) -> Outcome {
  :cursor(next) = @stack[@base + slots.cursor()] else panic("the loop has begun")
  found: Value? = match @stack[@base + slots.source] {
    :number(end) => if next < end { :number(next) } else { none }
    :list(id) => @lists.items_of(id).get(next)
    else => panic("a `for` is over a range or a list")
  }

  value = found else {
    @forget(slots.source, slots.end())  // slots.stet says why.
    return :condition_false
  }

  @set(slots.cursor(), :cursor(next + 1))
  @set(slots.variable(), value)
  :done
}

fn Workspace.pop_part(edit self, count: Size, ends_line: Bool) -> Part {
  first = @stack.size - count
  values: List<Printed> = @stack[first..].map(value => {
    if value is :list(id) { :list(@lists.share(id)) } else { :single(value) }
  })

  @drop_from(first)
  Part { values, ends_line }
}

inline fn Workspace.set(edit self, slot: Size, take value: Value) {
  @lists.release(@stack[@base + slot])
  @stack[@base + slot] = value
}

fn Workspace.forget(edit self, first: Size, end: Size) {
  for slot in first..end { @set(slot, :nothing) }
}

fn Workspace.drop_from(edit self, first: Size) {
  // Every list takes a place, so if none are taken, there's no list to look for. That speeds up
  // each return and `print` of a program that has no lists.
  if @lists.places > 0 {
    for value in @stack[first..] { @lists.release(value) }
  }

  @stack.truncate(first)
}

fn Workspace.pop(edit self) -> Value {
  @stack.pop() else panic("a line's code pushes each value before it's used")
}
