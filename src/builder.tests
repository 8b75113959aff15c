// Lists each edge by the lines at its ends. A condition's true edge comes before its false one.
fn edges_of(built: Program) -> Text {
  built.graph.edges
    .map(edge => "{built.nodes[edge.from].line}>{built.nodes[edge.to].line}")
    .join(" ")
}

test "the arms of an `if` meet at the statement after it" {
  var builder = Builder.new()
  builder.begin_function(0)
  builder.begin_if(1, [])
  builder.add_statement(2, [])
  builder.add_else_if(3, [])
  builder.add_return(4, [])
  builder.add_else(5)
  builder.add_statement(6, [])
  builder.end_if(7)
  builder.add_statement(8, [])
  builder.end_function(9, 0, 0)
  expect edges_of(builder.finish(0)) == "0>1 1>2 1>3 2>8 3>4 3>6 4>0 6>8 8>0"
}

test "`break` and `continue` belong to the nearest loop" {
  var builder = Builder.new()
  builder.begin_function(0)
  builder.begin_loop(1, [])
  builder.begin_loop(2, [])
  builder.begin_if(3, [])
  builder.add_break(4, [])
  builder.end_if(5)
  builder.end_loop(6)
  builder.add_continue(7)
  builder.end_loop(8)
  builder.end_function(9, 0, 0)
  built = builder.finish(0)
  expect edges_of(built) == "0>1 1>2 1>0 2>3 2>7 3>4 3>2 4>7 7>1"
  expect built.nodes.map(node => node.rank) == [9, 8, 6, 3, 4, 7]
  expect built.openings.filter_map(opening => opening) == [
    Opening { site: :after(0), heat: 0 },
    Opening { site: :after(1), heat: 3 },
    Opening { site: :after(2), heat: 6 },
    Opening { site: :after(3), heat: 5 },
    Opening { site: :new_else(5), heat: 5 },
  ]
}

test "an empty function or loop leads back to itself" {
  var builder = Builder.new()
  builder.begin_function(0)
  builder.end_function(1, 0, 0)
  builder.begin_function(2)
  builder.begin_loop(3, [])
  builder.end_loop(4)
  builder.end_function(5, 0, 0)
  expect edges_of(builder.finish(1)) == "0>0 2>3 3>3 3>2"
}
