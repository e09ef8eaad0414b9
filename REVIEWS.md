# Reviews

## 2027-01-08, of f1d16b7

Two bugs were found. Both are small, and need several tabs. None was found in the hunt's rules, or in a run that's played in one tab.

I drove the built site in Chromium, with real keys, clicks and touches. I won all seven nights, and all of season 42 with a reload after each night, adding up the bats as I went. I tried Ctrl+R and other modified keys, keys and taps around the open help, 13 odd season numbers, 11 damaged runs, damaged records, blocked and full storage, a frozen tab, the Back button, a killed browser, and several phone sizes. No real phone or other browser was tried.

### Bugs

**1. Once the browser refuses saves, starting a night erases other tabs' runs, and a night can be tried twice.**

- **Input.** Open two tabs. Win night 1 of season 42 in the first, and of season 43 in the second, and reload the second. Have the browser refuse saves, by `set_storage_full(true)` in a page test. Press Space in the second tab, and reload the first.
- **The right answer** is season 42, night 2, with 934 in all. README.md says that "each run is kept", and "a tab only ends the run that it's showing".
- **What it did.** It opened on The Feint, with no message. Both runs were gone from the storage.
- **Likewise,** win night 1 of season 42, reload, and open a second tab. Refuse saves, and press Space in each. The second should say that the run has moved on, since "no night can be tried twice in one run". Both started night 2, with 904 inside.

Both also happen in the built site when `setItem` throws. Filling Chromium's real quota didn't erase the other run, since it still allows a save that's shorter.

**2. With two equal runs kept, the page can open on one that wasn't won last.**

- **Input.** Open three tabs. In turn, win night 1 of season 42 with 634 to spare, of season 43 with 736, and of season 42 with 634 again. In the third tab, start night 2, and reload.
- **The right answer** is season 43, night 2, with 1036 in all. The third tab's run is over, and "the page opens on the one that was won last".
- **What it did.** It opened on season 42, night 2, with 934 in all, which looks like a second try at the night just left. No run is lost.

### For the owner to decide

Each of these was seen, and may be what you want. The first four can cost a player their run.

- **Should a swipe start a night?** At 360 by 560 the page scrolls. On a run that had been carried on, a swipe up from the picture scrolled it and also started the hunt, and a reload then opened on The Feint. A pinch starts the hunt and spends a strike, and a double click on "On to night 3" starts that night. Since closing the page during a hunt ends the run (README.md's open question), such a slip leaves no way to stop for the day.
- **Should a run be abandoned without asking?** The page now opens on the kept run. So someone who opens a second tab and chooses night 3 of the seven ends the first tab's run, with no warning. The first tab later says only that it "has moved on". One press of R ends it too.
- **Should the player be told when a run can't be kept?** With the storage full and a best of 9 nights, I won night 1 of season 42. There was no message, and a reload opened on The Feint, though the help says that the page can be closed. A win that's also a new best does get a notice.
- **Is a killed browser's last minute worth keeping?** The ticket is about a phone that throws the page away. Killed 2 seconds after a first win, Chromium lost the run and the best, and after 10 seconds it kept both. Killed 15 seconds after a second win, it opened on night 2 again, with a best of 1 night. Quitting it normally lost nothing.
- **Should every snake of a season be able to eat last?** The help says that a pup feeds a snake with nobody left to feint for it. In seasons 1 to 100, seven snakes on nights 2 to 10 can't catch anything alone from a colony of 300, such as Jade in season 10, night 2. All of them can from 900.
- **Is the arrow right often enough?** For the first snake's strike into a calm stream, 3.6% of arrows in seasons 1 to 30 point against most of the bats that are swerving a second later. In season 23, night 4, it's one in six. README.md says "about one arrow in twenty" on some nights.

Two tabs that were scripted to start one night 20 ms apart both got a try, and 50 ms apart only the first did. A player could hardly meet that.

### What README.md calls proved

In a scratch copy, `stet prove` still passed with four slips planted together: every press in play went back to the opening demonstration, a win kept the wrong night, a win dropped other tabs' runs, and starting a night kept its run and dropped all the others. README.md now says that those parts are only tested.

## 2027-01-08, of 755d0a0

Three small bugs were found, all in the page, and the first can cost a run. None was found in the hunt's rules, the caves or the scores. The two bugs above weren't tried again, since no code has changed.

This review looked where the first didn't. In the built site, in Chromium, I tried touches as wide as a finger, high contrast, 18 window sizes with three font sizes, other keyboard layouts, the sound's output, the notice of a failed save, 20 minutes' worth of demonstration (memory hardly grew), and a colony of 3,300. I played all 140 nights of seasons 1 to 14 there, and each had the same snakes and bats to spare as the native build. Natively, slow/every_night.stet passes, and following the coach wins both nights with every press up to 0.65 seconds late. Touch, high contrast and keyboard layouts were emulated. No real phone or other browser was tried.

### Bugs

**1. A tap just inside the top of the picture can abandon the run.**

- **Input.** On a touch screen of 390 by 760, win night 1 of season 42, and reload. Tap the picture 3 pixels below its top, under the middle of the Season button, with a touch whose radius is 12 pixels.
- **The right answer** is that night 2 starts. The tap is on the picture, 11 pixels from that button, and the ticket says that "Space, Enter or a tap starts it".
- **What it did.** It opened a new season, and the run was gone from the storage. A reload opened on The Feint. In a hunt, such a tap ends the run in place of striking.

The strip is narrow: the top 3 pixels at that radius, and 7 at a radius of 20. But the picture's top edge can hardly be seen, since the roof is the page's own color. The same happens under a night's button at 360 by 560 and 844 by 390, and under Restart at 1024 by 768.

**2. In high contrast, nights that were never won show three stars.**

- **Input.** Turn on forced colors, as Windows' contrast themes do. Open the page with three stars on night 2, and none on night 3.
- **The right answer** is that the two can be told apart.
- **What it did.** Every night but the open one showed the same three solid stars. In the dark theme, a season's won and unwon moons were all black too, and while a season was open, the word "Season" was black on dark purple.

**3. Tones start after the game has been muted.**

- **Input.** Win a season's tenth night, and press M a quarter of a second later.
- **The right answer** is silence. README.md lists as proved that "No sound starts while the game is muted".
- **What it did.** Sixteen more tones started over the next 1.9 seconds, as loud as ever, though the choice to mute had been saved. They were the win's chimes and then the whole closing tune.

### For the owner to decide

- **Should a player who's still pressing be carried into the next night?** Pressing Space four times a second from the last bite went through the result and the demonstration, and started the next night within two seconds. Its kept run was then gone, so the player could no longer stop for the day. After a loss, steady pressing replaced the season's final score with a new hunt in about a second. At 844 by 390, a double tap on the help's "Back to the cave" also starts a night that was waiting.
- **Should a demonstration be one that a person can copy?** The help says that it "shows a way to win". Of the 5,000 nights of seasons 1 to 500, its strikes no longer win 263 if they're all one tick early or all one tick late, and 667 with up to three ticks. Season 22, night 4 is lost by one tick either way. I didn't look for easier ways to win those nights.
- **Should the toolbar allow for a large font?** With the browser's font at 24 pixels, at 390 by 760, the season's number and its arrow lie over Pause and Restart, and a tap on Restart goes to the arrow. Nothing was covered at the usual 16 pixels.
- **Should P, R and M work on a keyboard that isn't Latin?** With a Russian layout, those keys do nothing. The buttons are still there.
