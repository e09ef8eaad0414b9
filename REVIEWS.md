# Reviews

## 2027-01-08, of f1d16b7

Two bugs were found. Both are small, and need several tabs. None was found in the hunt's rules, or in a run that's played in one tab.

I drove the built site in Chromium, with real keys, clicks and touches. I won all seven nights, and all of season 42 with a reload after each night, adding up the bats as I went. I tried Ctrl+R and other modified keys, keys and taps around the open help, 13 odd season numbers, 11 damaged runs, damaged records, blocked and full storage, a frozen tab, the Back button, a killed browser, and several phone sizes. No real phone or other browser was tried.

### Bugs

**1. Once the browser refuses saves, starting a night erases other tabs' runs, and a night can be tried twice.**

- **Input.** Open two tabs. Win night 1 of season 42 in the first, and of season 43 in the second, and reload the second. Have the browser refuse saves, by `set_storage_full(true)` in a page test. Press Space in the second tab, and reload the first.
- **The right answer** is season 42, night 2, with 934 in all. README.md says that "each run is kept", and "a tab only ends the run that it's showing".
- **What it did.** It opened on The Feint, with no message. Both runs were gone from the storage.
- **Likewise,** win night 1 of season 42, reload, and open a second tab. Refuse saves, and press Space in each. The second should say that the run has moved on, since "no night can be tried twice in one run". Both started night 2, with 904 inside.

Both also happen in the built site when `setItem` throws. Filling Chromium's real quota didn't erase the other run, since it still allows a save that's shorter.

**2. With two equal runs kept, the page can open on one that wasn't won last.**

- **Input.** Open three tabs. In turn, win night 1 of season 42 with 634 to spare, of season 43 with 736, and of season 42 with 634 again. In the third tab, start night 2, and reload.
- **The right answer** is season 43, night 2, with 1036 in all. The third tab's run is over, and "the page opens on the one that was won last".
- **What it did.** It opened on season 42, night 2, with 934 in all, which looks like a second try at the night just left. No run is lost.

### For the owner to decide

Each of these was seen, and may be what you want. The first four can cost a player their run.

- **Should a swipe start a night?** At 360 by 560 the page scrolls. On a run that had been carried on, a swipe up from the picture scrolled it and also started the hunt, and a reload then opened on The Feint. A pinch starts the hunt and spends a strike, and a double click on "On to night 3" starts that night. Since closing the page during a hunt ends the run (README.md's open question), such a slip leaves no way to stop for the day.
- **Should a run be abandoned without asking?** The page now opens on the kept run. So someone who opens a second tab and chooses night 3 of the seven ends the first tab's run, with no warning. The first tab later says only that it "has moved on". One press of R ends it too.
- **Should the player be told when a run can't be kept?** With the storage full and a best of 9 nights, I won night 1 of season 42. There was no message, and a reload opened on The Feint, though the help says that the page can be closed. A win that's also a new best does get a notice.
- **Is a killed browser's last minute worth keeping?** The ticket is about a phone that throws the page away. Killed 2 seconds after a first win, Chromium lost the run and the best, and after 10 seconds it kept both. Killed 15 seconds after a second win, it opened on night 2 again, with a best of 1 night. Quitting it normally lost nothing.
- **Should every snake of a season be able to eat last?** The help says that a pup feeds a snake with nobody left to feint for it. In seasons 1 to 100, seven snakes on nights 2 to 10 can't catch anything alone from a colony of 300, such as Jade in season 10, night 2. All of them can from 900.
- **Is the arrow right often enough?** For the first snake's strike into a calm stream, 3.6% of arrows in seasons 1 to 30 point against most of the bats that are swerving a second later. In season 23, night 4, it's one in six. README.md says "about one arrow in twenty" on some nights.

Two tabs that were scripted to start one night 20 ms apart both got a try, and 50 ms apart only the first did. A player could hardly meet that.

### What README.md calls proved

In a scratch copy, `stet prove` still passed with four slips planted together: every press in play went back to the opening demonstration, a win kept the wrong night, a win dropped other tabs' runs, and starting a night kept its run and dropped all the others. README.md now says that those parts are only tested.
