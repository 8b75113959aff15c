// Says who empties which of a call's slots, and why. No other module makes a `:forget`.
//
// Each variable has a slot, which a later block uses again. A `}` has no code, so a value stays in
// its slot after its block has closed. That matters for just two kinds of value:
// - A list would keep its places. So the next line to run begins by emptying the slots that are no
//   longer in scope (`forget_closed_variables`).
// - A `for`'s cursor would make the next `for` in those slots seem to have begun. So a loop's three
//   slots are emptied on the way out: by its `:next_turn`, when that finds no next value, or by a
//   `break` (`break_code`).
//
// Leaving a function needs neither, since that drops all of the call's slots.
import ./builder { Builder }
import ./program { Node }
import ./workspace { ForSlots, Op }

pub type Loop = while_loop | for_loop(ForSlots)

// How many variables were in scope before a node's line was read, and after.
pub data Scope { before: Size, after: Size }

// `scopes` has an item for each node. A block is left by falling out of it, by `break` or by
// `continue`, and each of those leads to one line. So the work that this adds is in proportion to
// the number of variables.
pub fn forget_closed_variables(edit built: Builder, scopes: [Scope]) {
  // A program with no lists has nothing to let go of.
  if not built.nodes.any(node => node.code.any(op => op is :make_list(_))) { return }
  var arriving = List.filled(scopes.size, Size(0))
  for edge in built.edges {
    arriving[edge.to] = max(arriving[edge.to], scopes[edge.from].after)
  }

  for node, scope in scopes {
    kept = slots_kept(built.nodes[node], scope)
    if not built.is_root[node] and arriving[node] > kept {
      built.prepend(node, :forget(kept, arriving[node]))
    }
  }
}

// A line keeps the variables that are in scope on both sides of it, so not a `let`'s new one, or
// those of the arm before an `else if`. But a `for`'s line runs again for each turn, and has to
// keep its own slots too.
fn slots_kept(node: Node, scope: Scope) -> Size {
  if node.is_loop { scope.after } else { min(scope.before, scope.after) }
}

// The code of a `for`'s line, where `begin` works out what the loop is over. Entering the loop and
// looking for a next value are one line's code, so that a `for` has the same flow graph as a
// `while`.
pub fn for_code(slots: ForSlots, begin: [Op]) -> List<Op> {
  // `slots_kept` spares these slots, but on entry they may still hold a closed block's lists.
  var code: List<Op> = [:skip_if_begun(slots, 1 + begin.size), forget_all(slots)]
  code.extend(begin)
  code.push(:next_turn(slots))
  code
}

pub fn break_code(innermost: Loop) -> List<Op> {
  match innermost {
    :while_loop => []
    :for_loop(slots) => [forget_all(slots)]
  }
}

fn forget_all(slots: ForSlots) -> Op { :forget(slots.source, slots.end()) }
