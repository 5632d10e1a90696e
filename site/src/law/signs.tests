test "speeding costs $10, and $1 for each km/h over the limit" {
  expect penalty(:limit_30, :drove(30)) is none
  expect penalty(:limit_30, :drove(31)) == 11
  expect penalty(:limit_20, :drove(80)) == 70
  expect penalty(:limit_50, :drove(80)) == 40
  expect penalty(:expressway, :drove(80)) is none
}

test "each ban has its price" {
  expect penalty(:no_left, :turned_left) == 120 and penalty(:no_left, :turned_right) is none
  expect penalty(:no_right, :turned_right) == 120 and penalty(:no_right, :turned_left) is none
  expect penalty(:no_sliding, :slid) == 45
  expect penalty(:no_blue, :read_blue(:parking)) == 35
  expect penalty(:do_not_read, :read_it_anyway) == 99
}

test "the parking sign is about nothing, and the end of all restrictions about everything" {
  expect not Subject.all.any(subject => governs(:parking, subject))
  expect Subject.all.all(subject => governs(:end_of_all, subject))
}

// The proofs take these tables as they find them, so they're written out here a second time.
test "each subject has just its own signs" {
  expect Subject.all.map(
    subject => Kind.all.filter(kind => governs(kind, subject)).map(kind => kind.name).join(" ")
  )
    == [
      "limit_20 limit_30 limit_50 end_of_limit expressway end_of_all",
      "no_left left_allowed end_of_all",
      "no_right right_allowed end_of_all",
      "no_sliding sliding_allowed end_of_all",
      "no_blue library end_of_all",
      "do_not_read end_of_all",
    ]
}

test "six signs are blue, and two are white" {
  expect Kind.all.filter(kind => kind.color == :blue)
    == [:expressway, :left_allowed, :right_allowed, :sliding_allowed, :library, :parking]
  expect Kind.all.filter(kind => kind.color == :white) == [:end_of_limit, :end_of_all]
}
