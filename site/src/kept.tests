fn second_night(number: season.SeasonNumber, to_spare: Int) -> KeptRun {
  Run(number).after_win(to_spare) else panic("the season is over")
}

fn text_of(number: Int, night: Int, bats: Int) -> Text {
  json.fill(`{"runs":[{"season":?,"night":?,"bats":?}]}`, number, night, bats)
}

test "a run is kept as its season, its next night and that night's colony" {
  var kept = Kept {}
  expect kept.newest() is none
  kept.add(second_night(42, 634))
  expect json.encode(kept) == text_of(42, 2, 934)
}

test "the least and the greatest runs are read back" {
  (number, night, bats) = each((1, 2, 300), (9999, 10, 3600))
  expect json.decode<Kept>(text_of(number, night, bats)).newest() is some(run)
    and (run.season, run.night, run.bats) == (number, night, bats)
}

test "a run that no win could have led to isn't read" {
  (number, night, bats) =
    each((0, 2, 934), (10000, 2, 934), (42, 1, 900), (42, 11, 934), (42, 2, 299), (42, 2, 1201))
  expect json.try_decode<Kept>(text_of(number, night, bats)) is none
}

test "a text that's cut short anywhere isn't read" {
  text = text_of(42, 3, 1026)
  for size in 0..text.size { expect json.try_decode<Kept>(text.first_bytes(size)) is none }
}

test "a run can be removed once, and the others stay" {
  (first, second) = (second_night(42, 634), second_night(7, 0))
  var kept = Kept { runs: [first, second] }
  expect kept.newest() == second
  expect kept.remove(second) and not kept.remove(second)
  expect kept.runs == [first]
}
