import ./helpers { leg_of, place }

test "finds the legs above a file, in the list's order" {
  network = Network.new([leg_of(0, "a/b", "x"), leg_of(1, "", "x/y"), leg_of(2, "a/bc", "z")], "f")
  expect network.legs_from(place("a/b/c/d/file")) == [0, 1]
  expect network.legs_from(place("a/b")) == [1]
  expect network.legs_to(place("x/y/file")) == [0, 1]
  expect network.legs_to(place("y/file")) == []
}
