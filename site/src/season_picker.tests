import test_tabs { BrowserTab, css, open_blank_tab, wait }
import ./helpers { choose_night, heading, open_game, open_season, roster, start_hunt, tally }

with test_tabs

const refusal = "A season is a whole number from 1 to 9999."

fn start_season_hunt() -> BrowserTab {
  tab = open_game()
  open_season(tab, "42")
  tab.press("space")
  tab
}

test "a typed number opens that season's demonstration, and Space starts its first night" {
  tab = open_game()
  open_season(tab, "42")
  expect heading(tab) == "Season 42 Night 1 of 10" and tab.is_visible("Demonstration")
  expect tab.has_text(css(".lesson"), "Bats can't see through the waterfall")
  expect roster(tab).size == 2 and tab.is_visible("900 in all")
  expect tab.count(css("nav [aria-pressed=true]")) == 0
  tab.press("space")
  expect tally(tab) == ["870 inside", "30 flying", "0 caught", "0 escaped", "900 in all"]
  expect roster(tab) == ["Jade next", "Ivory hungry"] and not tab.is_visible("Demonstration")
}

test "the Season button opens another season each time, by click or by key" {
  tab = start_hunt()
  var last = heading(tab)
  for way in ["click", "space", "enter"] {
    if way == "click" { tab.click("Season") } else { tab.press_in("Season", way) }
    expect heading(tab).starts_with("Season ") and heading(tab).ends_with(" Night 1 of 10")
    expect heading(tab) != last and tab.is_focused("Start the hunt")
    last = heading(tab)
  }
}

test "going to type pauses the hunt, and a refused number leaves it as it was" {
  set_time_limit(2m)
  tab = start_season_hunt()
  tab.press("space")
  wait(1s)
  before = (tally(tab), roster(tab))
  tab.focus("Season number")
  expect tab.is_visible("Paused")
  for typed in ["", "0", "10000", "-3", "4.5", "abc", ""] {
    open_season(tab, typed)
    wait(200ms)
    expect tab.texts(css("[role=alert] p")) == [refusal] and tab.is_visible("Paused")
  }

  if each(true, false) {
    tab.press("escape")
    tab.press("space")
  } else {
    tab.click("Resume")
  }

  expect (tally(tab), roster(tab)) == before and heading(tab) == "Season 42 Night 1 of 10"
  expect not tab.is_visible("Paused") and not tab.is_visible(refusal)
}

test "passing the season's number with Tab pauses the hunt" {
  tab = start_hunt()
  tab.focus("Season")
  expect not tab.is_visible("Paused")
  for _ in 0..2 { tab.press("tab") }
  wait(1s)
  expect tab.is_focused("Open that season")
  expect tab.is_visible("Paused") and tab.is_visible("870 inside")
}

test "no typed key reaches the game" {
  set_time_limit(2m)
  tab = start_season_hunt()
  wait(1s)
  before = (tally(tab), roster(tab))
  tab.focus("Season number")
  for key in ["r", "m", "p", "space", "?"] {
    tab.press(key)
    expect tab.is_visible("Paused") and (tally(tab), roster(tab)) == before
  }

  expect tab.value("Season number") == "rmp ?" and tab.is_visible("Mute")
  open_season(tab, "0042")
  expect heading(tab) == "Season 42 Night 1 of 10" and tab.is_visible("Demonstration")
}

test "holding Enter down opens the season, and doesn't go on to start it" {
  tab = open_game()
  tab.type("Season number", "7")
  tab.key_down("enter")
  tab.key_repeat("enter")
  tab.key_up("enter")
  expect heading(tab) == "Season 7 Night 1 of 10" and tab.is_visible("Demonstration")
}

test "a season can be drawn, typed and played by touch alone" {
  set_time_limit(2m)
  tab = open_blank_tab()
  tab.add_touch_screen()
  tab.resize(320, 640)
  tab.visit("/")
  tab.tap("Season")
  expect heading(tab).ends_with(" Night 1 of 10")
  tab.tap("Start the hunt")
  tab.tap("Season number")
  expect tab.is_visible("Paused")
  tab.tap("Open that season")
  expect tab.is_visible(refusal)
  tab.type("Season number", "42")
  tab.tap("Open that season")
  tab.tap("Start the hunt")
  tab.tap("Strike")
  expect roster(tab) == ["Jade lunging", "Ivory next"]
}

// A small window has to be scrolled to show the lesson.
test "the empty field shows the number of the season that's open" {
  tab = open_game()
  expect tab.attribute("Season number", "placeholder") == "No."
  open_season(tab, "0042")
  expect tab.value("Season number") == "" and tab.attribute("Season number", "placeholder") == "42"
}

test "the help explains seasons" {
  tab = open_game()
  tab.press("?")
  expect tab.is_visible("Make one colony last a season")
  expect tab.has_text(css("dialog"), "300 newcomers")
  expect tab.is_visible("Carry on another day.")
}

test "choosing one of the seven nights, or reloading, leaves a season with no night won" {
  tab = start_season_hunt()
  if each(true, false) { choose_night(tab, 1) } else { tab.reload() }
  expect heading(tab) == "Night 1 The Feint" and tab.is_visible("Demonstration")
}
