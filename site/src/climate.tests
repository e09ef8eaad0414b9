test "every season has each kind of weather, and none on two nights in a row" {
  for number in 1..=9999 {
    kinds = List.filled_by(10, i => weather_on(number, i + 1))
    expect Set.of(kinds).size == 4
    for i in 1..10 { expect kinds[i] != kinds[i - 1] }
  }
}

test "the order of the weather changes from season to season" {
  orders = List.filled_by(100, number => List.filled_by(10, i => weather_on(number + 1, i + 1)))
  expect Set.of(orders).size >= 95
}

// These are the limits by which paint/weather.stet draws a mist and a wind.
test "each kind of weather is one that the picture shows, and no other kind is" (
  weather: Weather,
  seed: u32,
) {
  var rng = random.new(seed)
  sight = weather.draw_sight(edit rng, 500.0)
  expect (sight.range < 100.0) == (weather == :mist)
  expect (weather.draw_stream(edit rng).speed > 200.0) == (weather == :gale)
  expect (sight.waterfall is not none) == (weather == :waterfall)
}
