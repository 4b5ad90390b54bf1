fn sample() -> Tree {
  Tree(Node {
    text: "a",
    children: [
      Node { text: "b", children: [Node { text: "c" }, Node { text: "d" }] },
      Node { text: "e" },
    ],
  })
}

test "nodes are listed in reading order, each with its parent and its end" {
  tree = sample()
  expect tree.entries.map(entry => entry.node.text) == ["a", "b", "c", "d", "e"]
  expect tree.entries.map(entry => entry.parent) == [none, 0, 1, 1, 0]
  expect List.filled_by(5, at => tree.end(at)) == [5, 4, 3, 4, 5]
}

test "a mark covers a node's descendants, and not its siblings or its parent" {
  expect sample().spread_down([false, true, false, false, false])
    == [false, true, true, true, false]
}

test "the nearest mark around a node is an ancestor's, and never its own" {
  expect sample().nearest_around([true, true, true, false, false]) == [none, 0, 1, 1, 0]
  expect sample().nearest_around([true, false, false, false, true]) == [none, 0, 0, 0, 0]
}

test "a node is hidden if it's marked so, or is inside one that is" {
  tree = Tree(Node { children: [Node { states: [:hidden], children: [Node {}] }, Node {}] })
  expect List.filled_by(4, at => tree.is_hidden(at)) == [false, true, true, false]
}
