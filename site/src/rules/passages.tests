import ./samples { slate_of }

test "a loop goes round rock" {
  expect count_loops(Grid(3, 3), slate_of("~~~ ~#~ ~~~")) == 1
  expect count_loops(Grid(5, 3), slate_of("~~~~~ ~#~#~ ~~~~~")) == 2
  expect count_loops(Grid(5, 3), slate_of("~~~~~ ~###~ ~~~~~")) == 1
}

test "an open pool isn't a loop" { expect count_loops(Grid(3, 3), slate_of("~~~ ~~~ ~~~")) == 0 }

test "a ring that's pinched shut at a corner isn't a loop" {
  expect count_loops(Grid(3, 3), slate_of("#~~ ~#~ ~~~")) == 0
}

test "water that's split in two isn't one system" {
  expect is_one_system(Grid(3, 2), slate_of("~#~ ~~~"))
  expect not is_one_system(Grid(3, 2), slate_of("~#~ ~#~"))
}
