type SmallNode = Int where 0 <= it < 5

// Walks from the root through `stops`, in a graph that has an edge from every node to every node.
// The walk finishes if it ends at the root, and is otherwise stopped.
test "a walk's counts are recovered, whatever the tree" (
  stops: List<SmallNode>,
  weights: [u8; 25],
) {
  graph = Graph {
    is_root: List.filled_by(5, node => node == 0),
    edges: List.filled_by(25, at => Edge { from: at / 5, to: at % 5 }),
  }

  var taken = List.filled(25, 0), position = 0
  for stop in stops {
    taken[position * 5 + stop] += 1
    position = stop
  }

  forest = flow.spanning_forest(graph, weights.map(weight => Int(weight)))
  var measured = copy taken
  for link in forest { measured[link.edge] = 0 }
  unfinished = List.filled_by(5, node => if node == position and node != 0 { 1 } else { 0 })
  expect forest.size == 4
  expect recover(graph, forest, measured, unfinished, proof_only(Traffic { by_edge: taken }))
    == taken
}
