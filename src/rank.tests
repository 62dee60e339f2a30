expect rank_of(0, 0) == 0 and rank_of(1, 5) == 133 and rank_of(9, 127) == 1279

test "a shopper keeps a group for a period, and has every group in turn" {
  start = Moment.epoch() + 500_000h
  expect group_at("ann", start, 1h) == group_at("ann", start + 59m, 1h)

  groups = List.filled_by(128, hour => Int(group_at("ann", start + 1h * hour, 1h)))
  expect groups.sorted() == List.filled_by(128, group => group)
}

// Relays of different versions may run side by side, so these must not change.
test "groups depend only on the name and the time" {
  groups = ["ann", "bo", "cy"].map(name => Int(group_at(name, Moment.epoch() + 500_000h, 1h)))
  expect groups == [50, 66, 12]
}

test "similar names are spread evenly over the groups" {
  var sizes = List.filled(128, 0)
  for n in 0..12_800 { sizes[group_at("shopper-{n}", Moment.epoch(), 1h)] += 1 }

  expect sizes.all(size => 60 <= size <= 140)
}
