test "a win earns one star, half of par two, and par three" {
  var records = Records {}
  var stars: List<Int> = [records.stars(0)]
  for to_spare in [0, 299, 300, 599, 600, 5] {
    records.add_win(0, to_spare)
    stars.push(records.stars(0))
  }

  expect stars == [0, 1, 1, 2, 2, 3, 3] and records.stars(1) == 0
}
