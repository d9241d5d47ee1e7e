import ./helpers { leg_of, place }

test "a file keeps its path below the source" {
  leg = leg_of(0, "srv/maps", "nas/m", exclude: "/old")
  expect leg.carry(place("srv/maps/a/old")) == place("nas/m/a/old")
  expect leg.origin_of(place("nas/m/a/old")) == place("srv/maps/a/old")
  expect leg.carry(place(each("srv/maps", "srv/maps2/a", "srv/a", "srv/maps/old/a"))) is none
  expect leg.origin_of(place(each("nas/m", "nas/m2/a", "nas/m/old/a"))) is none
}

test "exclusions see the path that the job took, and not the real one" {
  leg = Leg { ..leg_of(0, "real", "nas/link", exclude: "/link/a /b"), under: ["link"] }
  expect leg.carry(place("real/a")) is none
  expect leg.carry(place("real/b")) == place("nas/link/b")
}

test "what's in a hole is left to another leg" {
  leg = Leg { ..leg_of(0, "srv", "nas"), holes: Set.of([place("a/b")]) }
  expect leg.carry(place("srv/a/b/c")) is none
  expect leg.carry(place("srv/a/c")) == place("nas/a/c")
}

test "holes are found alike, whether there are few or many" {
  others = List.filled_by(each(0, 9), n => place("other/{n}"))
  leg = Leg { ..leg_of(0, "srv", "nas"), holes: Set.of(others + [place("a/b")]) }
  expect leg.carry(place(each("srv/a/b/c", "srv/a/b/c/d"))) is none
  expect leg.carry(place("srv/a/b")) == place("nas/a/b")
  expect leg.origin_of_folder(place("nas/a/b")) is none
  expect leg.origin_of_folder(place("nas/a")) == place("srv/a")
}
