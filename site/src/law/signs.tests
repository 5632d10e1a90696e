test "speeding costs $10, and $1 for each km/h over the limit" {
  expect penalty(:limit_30, :drove(30)) is none
  expect penalty(:limit_30, :drove(31)) == 11
  expect penalty(:limit_20, :drove(80)) == 70
  expect penalty(:limit_50, :drove(80)) == 40
  expect penalty(:expressway, :drove(80)) is none
}

test "each ban has its price" {
  expect penalty(:no_left, :turned_left) == 120 and penalty(:no_left, :turned_right) is none
  expect penalty(:no_right, :turned_right) == 120 and penalty(:no_right, :turned_left) is none
  expect penalty(:no_sliding, :slid) == 45
  expect penalty(:no_blue, :read_blue(:parking)) == 35
  expect penalty(:do_not_read, :read_it_anyway) == 99
}

test "the parking sign is about nothing, and the end of all restrictions about everything" {
  expect not Subject.all.any(subject => governs(:parking, subject))
  expect Subject.all.all(subject => governs(:end_of_all, subject))
}
