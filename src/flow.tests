import graph as reference

// Node 0 is the only root.
fn graph_of(node_count: Size, edges: [(Size, Size)]) -> Graph {
  Graph {
    is_root: List.filled_by(node_count, node => node == 0),
    edges: edges.map(((from, to)) => Edge { from, to }),
  }
}

// Node 1 chooses between nodes 2 and 3, which both return.
fn diamond() -> Graph { graph_of(4, [(0, 1), (1, 2), (1, 3), (2, 0), (3, 0)]) }

fn tree_edges(graph: Graph, weights: [Int]) -> List<Size> {
  spanning_forest(graph, weights).map(link => link.edge).sorted()
}

test "the lightest edges stay out of the tree" {
  expect tree_edges(diamond(), [9, 1, 1, 9, 9]) == [0, 3, 4]
  expect tree_edges(diamond(), [1, 9, 9, 5, 2]) == [1, 2, 3]
}

test "a tie goes to the earlier edge" { expect tree_edges(diamond(), [0, 0, 0, 0, 0]) == [0, 1, 2] }

test "an edge from a node to itself is never in the tree" {
  expect tree_edges(graph_of(2, [(0, 0), (1, 1), (1, 0)]), [9, 9, 1]) == [2]
}

test "each function gets a tree of its own" {
  two_functions = Graph {
    ..graph_of(4, [(0, 1), (1, 0), (2, 3), (3, 2)]),
    is_root: [true, false, true, false],
  }

  expect tree_edges(two_functions, [1, 2, 2, 1]) == [1, 2]
}

type SmallNode = Int where 0 <= it < 6

test "the tree is as heavy as Kruskal's" (drawn: List<(SmallNode, SmallNode, u8)>) {
  // A ring makes the graph connected.
  var ends = List.filled_by(6, node => (node, (node + 1) % 6)), weights = List.filled(6, 0)
  for (from, to, weight) in drawn {
    ends.push((from, to))
    weights.push(weight)
  }

  network = try reference.Network.from_edges(6, ends)
  expected = network.minimum_spanning_tree(weights.map(weight => u32(255 - weight)))
  found = tree_edges(graph_of(6, ends.map(((from, to)) => (Size(from), Size(to)))), weights)
  expect found.size == 5
  expect found.sum(edge => weights[edge]) == expected.sum(edge => weights[edge])
}
