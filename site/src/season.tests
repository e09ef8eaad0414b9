test parse {
  "42"                       => 42
  "0042"                     => 42
  " 42 "                     => 42
  "000000000000000000000001" => 1
  "9999"                     => 9999
}

test "anything but a whole number from 1 to 9999 is refused" {
  typed =
    each("0", "10000", "-3", "4.5", "abc", "", " ", "4 2", "1e3", "0x2a", "18446744073709551658")
  expect parse(typed) is none
}

test "each season but the open one has exactly one lot" {
  open: SeasonNumber? = each(none, 1, 42, 9999)
  others = List.filled_by(9999, i => i + 1).filter(number => open != number)
  expect List.filled_by(count_besides(open), lot => Int(drawn(lot, open))) == others
}

test "a night has the bats that were to spare, and 300 more" {
  expect Run(42).after_win(612) == Run { season: 42, night: 2, bats: 912 }
  expect Run(42).after_win(0) == Run { season: 42, night: 2, bats: 300 }
}

test "there's no night 11" {
  expect Run { season: 42, night: 10, bats: 400 }.after_win(55) is none
}
