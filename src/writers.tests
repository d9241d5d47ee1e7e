import ./helpers { leg_of, path_of }

fn pairs_of(legs: [Leg]) -> List<Text> {
  find_pairs(Network.new(legs, "f")).map(clash => {
    "{path_of(clash.outer_origin)} and {path_of(clash.inner_origin)} > {path_of(clash.sample)}"
  })
}

test "two jobs with one destination are reported once" {
  expect pairs_of([leg_of(0, "a", "nas"), leg_of(1, "b", "nas")]) == ["b/f and a/f > nas/f"]
}

test "a destination inside another is shared, unless the outer job keeps out of it" {
  inner = leg_of(1, "b", "nas/b")
  expect pairs_of([leg_of(0, "a", "nas"), inner]) == ["a/b/f and b/f > nas/b/f"]
  expect pairs_of([leg_of(0, "a", "nas", exclude: each("/b", "b/", "/*/", "b/*")), inner]) == []
  expect pairs_of([leg_of(0, "a", "nas/b2"), inner]) == []
}

test "the search for pairs passes over two legs of one job, which can only be an overwrite" {
  expect pairs_of([leg_of(0, "a", "nas"), leg_of(0, "b", "nas/b")]) == []
}

test "a pair is reported for each separate folder that it shares" {
  legs = [
    leg_of(0, "a", "x"),
    leg_of(1, "b", "x/1"),
    leg_of(1, "c", "x/1/2"),
    leg_of(1, "d", "x/3"),
  ]
  expect pairs_of(legs) == ["a/1/f and b/f > x/1/f", "a/3/f and d/f > x/3/f"]
}
