import ../rules/samples { slate_of }

fn ring_sizes(width: Int, slate: Str, shade: Shade) -> List<Int> {
  outlines(Grid(width, width), slate_of(slate), shade).map(ring => Int(ring.size))
}

test "a cell's outline is its four corners" {
  corners = outlines(Grid(2, 2), slate_of(".~ .."), :water)[0].map(point => (point.x, point.y))
  expect corners == [(200.0, 0.0), (200.0, 100.0), (100.0, 100.0), (100.0, 0.0)]
}

test "a loop of water has an outer ring and an inner one" {
  expect ring_sizes(3, "~~~ ~#~ ~~~", :water) == [12, 4]
}

test "rock joins at a corner, and water doesn't" {
  expect ring_sizes(2, "~# #~", :water) == [4, 4]
  expect ring_sizes(2, "~# #~", :rock) == [8]
}
