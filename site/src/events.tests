import ./rule_helpers { run_at }

// What happens in that many frames, at ten a second.
fn heard_in(frames: Int, opened: Session) -> List<Event> {
  var shown = copy opened, heard = List<Event>()
  for _ in 0..frames {
    before = counts_of(shown)
    shown.pass_time(0.1)
    heard.append(between(before, counts_of(shown)))
  }

  heard
}

test "the first night's demonstration is a feint, two catches and a win, each reported once" {
  expect heard_in(70, session.watch(:night(0)))
    == [:lunge, :miss, :lunge, :meal(1), :lunge, :meal(2), :win]
}

test "a night with no strikes has one event, which is its loss" {
  expect heard_in(450, session.play(:night(6))) == [:loss]
  expect heard_in(450, session.play(:season(run_at(7, 10, 0)))) == [:loss]
}

test "a finale follows a season's tenth win, and not its ninth" {
  endings = [9, 10].map(night => {
    heard = heard_in(110, session.watch(:season(run_at(7, night, 0))))
    heard.filter(event => event is :win | :finale)
  })

  expect endings[0] == [:win] and endings[1] == [:win, :finale]
}
