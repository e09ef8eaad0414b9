import ./session

test "the first night's demonstration is a feint, two catches and a win, each reported once" {
  var demonstration = session.watch(:night(0)), heard = List<Event>()
  for _ in 0..70 {
    before = counts_of(demonstration.hunt)
    demonstration.pass_time(0.1)
    heard.append(between(before, counts_of(demonstration.hunt)))
  }

  expect heard == [:lunge, :miss, :lunge, :meal(1), :lunge, :meal(2), :win]
}

test "a night with no strikes has one event, which is its loss" {
  var night = session.play(:night(6)), heard = List<Event>()
  for _ in 0..450 {
    before = counts_of(night.hunt)
    night.pass_time(0.1)
    heard.append(between(before, counts_of(night.hunt)))
  }

  expect heard == [:loss]
}
