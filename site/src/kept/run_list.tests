import ../rule_helpers { run_at, stored_text }

test "a run is kept as its season, its next night and that night's colony" {
  var list = RunList {}
  expect list.newest() is none
  list.add(run_at(42, 2, 634))
  expect json.encode(list) == stored_text(42, 2, 934)
}

test "the least and the greatest runs are read back" {
  (number, night, bats) = each((1, 2, 300), (9999, 10, 3600))
  expect json.decode<RunList>(stored_text(number, night, bats)).newest() is some(run)
    and (run.season, run.night, run.bats) == (number, night, bats)
}

test "a run that no win could have led to isn't read" {
  (number, night, bats) =
    each((0, 2, 934), (10000, 2, 934), (42, 1, 900), (42, 11, 934), (42, 2, 299), (42, 2, 1201))
  expect json.try_decode<RunList>(stored_text(number, night, bats)) is none
}

test "a text that's cut short anywhere isn't read" {
  text = stored_text(42, 3, 1026)
  for size in 0..text.size {
    expect json.try_decode<RunList>(text.first_bytes(size)) is none
  }
}

test "a run can be removed once, and the others stay" {
  (first, second) = (run_at(42, 2, 634), run_at(7, 2, 0))
  var list = RunList { runs: [first, second] }
  expect list.newest() == second
  expect list.remove(second) and not list.remove(second)
  expect list.runs == [first]
}
