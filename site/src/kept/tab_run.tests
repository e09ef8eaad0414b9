import json
import test_tabs { BrowserTab, becomes_true, css, wait }
import ../helpers {
  choose_night, heading, open_season, play_night, result, roster, small_game, stars_shown,
  store_waiting_run, tally, win_night, win_nights,
}
import ../rule_helpers { next_night, stored_text }
import ../season { Run }
import ./run_list { RunList }

with test_tabs

const carried_on = "Your run has been carried on."
const old_records = `{"best":[[0,720]]}`
const old_best = `{"score":{"season":7,"nights":3,"to_spare":410}}`

// The night whose demonstration is showing, with its snakes and its colony.
fn shown(tab: BrowserTab) -> Text {
  expect tab.is_visible("Demonstration")
  "{heading(tab)}, {roster(tab).size} snakes, {tally(tab)[4]}"
}

const the_feint = "Night 1 The Feint, 2 snakes, 900 in all"

// Reloads as someone who has got this far on an earlier visit.
fn come_back_to(tab: BrowserTab, number: Int, night: Int, bats: Int) -> Run {
  store_waiting_run(tab, number, night, bats)
  tab.reload()
  wait(200ms)
  json.decode<RunList>(stored_text(number, night, bats)).runs[0]
}

fn after_winning(nights: Int) -> BrowserTab {
  tab = small_game()
  open_season(tab, "42")
  expect win_nights(tab, 42, nights) == [634, 726][..nights]
  tab
}

fn all_stored(tab: BrowserTab) -> List<Text> {
  keys = tab.stored_keys(:local).filter(key => key.starts_with("runs")).sorted()
  keys.map(key => "{key} {tab.stored(:local, key) else panic("the key has gone")}")
}

test "a win leaves its run under a key of its own, which goes when the next night starts" {
  set_time_limit(2m)
  tab = after_winning(1)
  expect all_stored(tab) == [
    `runs {"runs":[]}`,
    `runs/1 {"runs":[{"season":42,"night":2,"bats":934}]}`,
    `runs/witness {"runs":[]}`,
  ]
  wait(1500ms)
  for _ in 0..2 { tab.press("space") }
  expect all_stored(tab) == [`runs {"runs":[]}`, `runs/witness {"runs":[]}`]
}

test "a reload on a win's result opens the next night, with the colony that it earned" {
  set_time_limit(2m)
  tab = after_winning(1)
  tab.reload()
  expect shown(tab) == "Season 42 Night 2 of 10, 2 snakes, 934 in all"
    and tab.is_visible(carried_on)
  tab.press("space")
  expect not tab.is_visible(carried_on)
  expect tally(tab) == ["904 inside", "30 flying", "0 caught", "0 escaped", "934 in all"]
  expect roster(tab) == ["Coral next", "Jade hungry"] and tab.is_visible("Strike")
}

test "a year away, a demonstration's win and more reloads change neither the run nor the records" {
  set_time_limit(3m)
  first = after_winning(2)
  wait(1500ms)
  first.click("On to night 3")
  first.store(:local, "records", old_records)
  expect not first.is_visible(carried_on)
  snakes = roster(first)
  first.close()
  wait(24h * 365)
  tab = small_game()
  expect roster(tab) == snakes
  expect becomes_true(15s, () => tab.is_visible("3 caught"))
  for _ in 0..3 {
    expect shown(tab) == "Season 42 Night 3 of 10, 3 snakes, 1026 in all"
    expect tab.is_visible("Your best is 2 nights with 726 to spare, in season 42.")
    expect tab.stored(:local, "records") == old_records and tab.is_visible(carried_on)
    tab.reload()
  }
}

test "a win with none to spare is carried on with 300 bats, and a lost night isn't carried on" {
  set_time_limit(3m)
  tab = small_game()
  _ = come_back_to(tab, 7, 4, 480)

  // The last snake takes a pup that's still in the air once the cave is empty.
  play_night(tab, [33, 41, 49, 204])
  expect result(tab)[1] == "0 to spare + 300 newcomers = 300 bats for night 5"
  tab.reload()
  expect shown(tab) == "Season 7 Night 5 of 10, 3 snakes, 300 in all"
  tab.press("space")
  wait(25s)
  expect result(tab)[..2]
    == ["A hungry night ends the season", "Season 7: 4 nights with 0 to spare."]
  tab.reload()
  expect shown(tab) == the_feint
}

test "a ninth win is carried on, and a tenth isn't" {
  set_time_limit(3m)
  tab = small_game()
  ninth = come_back_to(tab, 7, 9, 1294)
  expect win_night(tab, ninth) == 1015
  tab.reload()
  wait(200ms)
  expect shown(tab) == "Season 7 Night 10 of 10, 5 snakes, 1315 in all"
  _ = win_night(tab, next_night(ninth, 1015))
  expect result(tab)[..2] == ["The season is complete", "Season 7: 10 nights with 1019 to spare."]
  tab.reload()
  expect shown(tab) == the_feint
}

fn abandon(tab: BrowserTab, way: Str) {
  match way {
    "night" => choose_night(tab, 3)
    "draw" => tab.click("Season")
    "r" => tab.press("r")
    number => open_season(tab, number)
  }
}

test "a run that's abandoned on a win's result isn't carried on, and the best still counts" {
  set_time_limit(4m)
  tab = after_winning(2)
  abandon(tab, each("night", "43", "r"))
  tab.reload()
  expect shown(tab) == the_feint
  open_season(tab, "8")
  expect tab.is_visible("Your best is 2 nights with 726 to spare, in season 42.")
}

test "a run that has been carried on can be abandoned in every way" {
  set_time_limit(2m)
  tab = small_game()
  for way in ["night", "draw", "42", "r"] {
    _ = come_back_to(tab, 42, 3, 1026)
    abandon(tab, way)
    expect not tab.is_visible(carried_on)
    tab.reload()
    expect shown(tab) == the_feint and not tab.is_visible(carried_on)
  }
}

test "a win in a season that's chosen later is carried on in the first one's place" {
  set_time_limit(3m)
  tab = after_winning(2)
  open_season(tab, "43")
  expect win_nights(tab, 43, 1) == [735]
  tab.reload()
  expect shown(tab) == "Season 43 Night 2 of 10, 2 snakes, 1035 in all"
  tab.press("r")
  tab.reload()
  expect shown(tab) == the_feint
}

test "a reload can't give a second try at a night that has been started" {
  set_time_limit(2m)
  tab = small_game()
  for moment in ["playing", "paused", "storage full"] {
    _ = come_back_to(tab, 42, 3, 1026)
    tab.set_storage_full(moment == "storage full")
    tab.press("space")
    if moment == "paused" { tab.press("p") }
    tab.reload()
    expect shown(tab) == the_feint
  }
}

test "the help, muting, a refused number and a hidden tab don't end a run that's waiting" {
  set_time_limit(2m)
  tab = small_game()
  _ = come_back_to(tab, 42, 3, 1026)
  for key in ["m", "p", "?"] { tab.press(key) }
  tab.click("Back to the cave")
  open_season(tab, "0")
  tab.hide()
  tab.show()
  tab.reload()
  expect shown(tab) == "Season 42 Night 3 of 10, 3 snakes, 1026 in all"
}

test "runs under keys of their own open from the newest to the oldest" {
  set_time_limit(2m)
  tab = small_game()
  for key in ["runs", "runs/witness"] { tab.store(:local, key, `{"runs":[]}`) }
  tab.store(:local, "runs/9", stored_text(42, 3, 1026))
  tab.store(:local, "runs/10", stored_text(7, 5, 300))
  tab.reload()
  expect shown(tab) == "Season 7 Night 5 of 10, 3 snakes, 300 in all"
  tab.press("space")
  tab.reload()
  expect shown(tab) == "Season 42 Night 3 of 10, 3 snakes, 1026 in all"
  tab.press("r")
  tab.reload()
  expect shown(tab) == the_feint
}

test "a damaged run isn't carried on, and the stars and the best still count" {
  set_time_limit(2m)
  tab = small_game()
  tab.store(:local, "records", old_records)
  tab.store(:local, "best_season", old_best)
  key = each("runs/1", "runs")
  cut_short: Text = `{"runs":[{"season":42,"night":3,"bats":102`
  for text in [
    cut_short,
    stored_text(10000, 3, 1026),
    stored_text(42, 11, 1026),
    stored_text(42, 3, 299),
  ] {
    tab.store(:local, key, text)
    tab.reload()
    expect shown(tab) == the_feint and stars_shown(tab)[0] == 3
    open_season(tab, "42")
    expect tab.is_visible("Your best is 3 nights with 410 to spare, in season 7.")
  }

  // The next win is kept all the same.
  _ = win_nights(tab, 42, 1)
  tab.reload()
  expect shown(tab) == "Season 42 Night 2 of 10, 2 snakes, 934 in all"
}

test "a season can be played in a browser that keeps nothing" {
  set_time_limit(3m)
  tab = small_game()
  tab.set_storage_full(true)
  open_season(tab, "42")
  expect win_nights(tab, 42, 2) == [634, 726]
  tab.reload()
  expect shown(tab) == the_feint
}

test "Enter, the button or the picture starts a night that's carried on, and the line goes" {
  set_time_limit(2m)
  tab = small_game()
  for way in ["enter", "Start the hunt", css("canvas")] {
    _ = come_back_to(tab, 42, 3, 1026)
    expect tab.texts(css("[role=status] p")) == [carried_on]
    if way == "enter" { tab.press(way) } else { tab.click(way) }
    expect tab.is_visible("996 inside") and not tab.is_visible(carried_on)
  }
}

const overtaken = "Your run has moved on in another tab."

test "when two tabs show one run, only the first to start its night can play it" {
  set_time_limit(2m)
  winner = after_winning(1)
  wait(1500ms)
  winner.click("On to night 2")
  visitor = small_game()
  (first, second) = each((winner, visitor), (visitor, winner))
  first.press("space")
  second.press("space")
  expect first.is_visible("904 inside") and first.is_visible("Strike")
  expect shown(second) == the_feint and second.is_visible(overtaken)
  second.press("space")
  expect second.is_visible("870 inside") and not second.is_visible(overtaken)
}

test "a tab that has slept through later wins catches up with them, and can't undo them" {
  set_time_limit(2m)
  tab = small_game()
  _ = come_back_to(tab, 42, 3, 1026)
  tab.store(:local, "runs/1", stored_text(42, 5, 1179), is_heard: false)
  if each(true, false) {
    tab.press("space")
    expect tab.is_visible(overtaken)
  } else {
    tab.press("r")
    tab.reload()
  }

  expect shown(tab) == "Season 42 Night 5 of 10, 3 snakes, 1179 in all"
  tab.press("space")
  expect tab.is_visible("1149 inside")
  tab.reload()
  expect shown(tab) == the_feint
}

test "two tabs with runs of their own don't end each other's" {
  set_time_limit(3m)
  other = small_game()
  tab = after_winning(1)
  expect shown(other) == the_feint
  open_season(other, "43")
  _ = win_nights(other, 43, 1)
  other.reload()
  expect shown(other) == "Season 43 Night 2 of 10, 2 snakes, 1035 in all"
  for _ in 0..2 { tab.press("space") }
  expect tab.is_visible("904 inside") and tab.is_visible("Strike")
  other.press("space")
  expect other.is_visible("1005 inside") and other.is_visible("Strike")
}

test "an open page plays on if its kept run is erased or damaged" {
  set_time_limit(2m)
  tab = small_game()
  _ = come_back_to(tab, 42, 3, 1026)
  text: Str? = each(none, "bats")
  is_heard = each(true, false)
  for key in tab.stored_keys(:local) { tab.store(:local, key, text, is_heard: is_heard) }
  tab.press("space")
  expect tab.is_visible("996 inside") and tab.is_visible("Strike")
}

test "a run that the browser refused plays on, whatever another tab has kept since" {
  set_time_limit(2m)
  tab = small_game()
  tab.set_storage_full(true)
  open_season(tab, "42")
  _ = win_nights(tab, 42, 1)
  tab.set_storage_full(false)
  tab.store(:local, each("runs/1", "runs"), stored_text(7, 5, 300))
  wait(1500ms)
  for _ in 0..2 { tab.press("space") }
  expect tab.is_visible("904 inside") and tab.is_visible("Strike")
}

test "while saves are refused, starting or abandoning a run leaves another tab's" {
  set_time_limit(3m)
  second = small_game()
  first = after_winning(1)
  open_season(second, "43")
  _ = win_nights(second, 43, 1)
  second.reload()
  for tab in [first, second] { tab.set_storage_full(true) }
  (key, night) = each(("space", 2), ("r", 1))
  second.press(key)
  expect heading(second) == "Season 43 Night {night} of 10" and second.is_visible("Strike")
  first.reload()
  expect shown(first) == "Season 42 Night 2 of 10, 2 snakes, 934 in all"
}

test "while saves are refused, only the first of two tabs that show a run can play it" {
  set_time_limit(2m)
  first = after_winning(1)
  first.reload()
  second = small_game()
  for tab in [first, second] { tab.set_storage_full(true) }
  first.press("space")
  expect first.is_visible("904 inside") and first.is_visible("Strike")
  second.press("space")
  expect shown(second) == the_feint and second.is_visible(overtaken)
}

test "a run that an earlier version kept opens, is given its own key, and is good for one try" {
  set_time_limit(2m)
  tab = small_game()
  tab.store(:local, "runs", stored_text(42, 3, 1026))
  tab.reload()
  expect shown(tab) == "Season 42 Night 3 of 10, 3 snakes, 1026 in all"
    and tab.is_visible(carried_on)
  expect all_stored(tab)
    == [`runs {"runs":[]}`, "runs/1 {stored_text(42, 3, 1026)}", `runs/witness {"runs":[]}`]
  tab.press("space")
  expect tab.is_visible("996 inside")
  tab.reload()
  expect shown(tab) == the_feint
}

test "two runs that an earlier version kept outlast saves that are refused later" {
  set_time_limit(2m)
  tab = small_game()
  runs = `{"runs":[{"season":42,"night":2,"bats":934},{"season":7,"night":5,"bats":300}]}`
  tab.store(:local, "runs", runs)
  tab.reload()
  tab.set_storage_full(true)
  expect shown(tab) == "Season 7 Night 5 of 10, 3 snakes, 300 in all"
  tab.press("space")
  tab.reload()
  expect shown(tab) == "Season 42 Night 2 of 10, 2 snakes, 934 in all"
}
