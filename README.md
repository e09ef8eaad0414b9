# Snakes at the Cave Mouth

A one-button game on a 2D canvas. At dusk, hundreds of bats pour out of a cave under a row of hanging snakes, and you have to feed every snake before the cave empties. Calm bats dodge, so the trick is to miss on purpose, and fold the stream into another snake's reach.

It's written in Stet, whose pages are experimental. It has only been tried in Chromium, with touch and high contrast emulated.

    stet run --watch    # serves it locally, and needs Node 22.15 or later
    stet test           # the page's tests need Chromium, and with --scripts, Python 3
    stet prove
    stet release        # writes the site to site/dist

After any change to the rules or to how caves are made, play every night of every season too. It takes about five minutes on four cores, so it's not among the tests.

    stet build slow/every_night.stet -o tmp/every_night && tmp/every_night

## How to play

Press Space or Enter, tap the picture, or use the big button. The snake with the solid ring lunges, and bites inside that ring. If it misses it has to climb back, for a second and a half at first, and longer as it tires.

In a running hunt, a finger strikes as it goes down, so two fingers at once are two presses, and spend two snakes' turns. At any other time only a tap is a press, and a swipe or a pinch just scrolls or zooms. The browser decides what's a tap, and allows for a slip of a few pixels. A pen counts as a finger. One touch is at most one press, and a finger that's still down when the button changes its job makes none as it lifts. A tap whose middle is in the picture is the picture's, however near the toolbar it is.

A double click is two presses, and steady pressing goes on through a result. Space strikes with Alt held, but with Shift it only works on the focused big button, as it's let go.

- **Dark bats** swerve from a lunge that they see: up if they're above the ring, and down if they're below it.
- **Gold bats** are in the middle of a swerve, and can't dodge again.
- **Pale pups** are too slow to dodge. They feed a snake that has nobody left to feint for it, though only a few pass through each ring.

The arrow in the solid ring speaks only for the strike that the button would make now, whatever other snakes have just done. The coach and the seven nights' demonstrations go by it too.

- It counts the bats that this strike would startle, whether they see the lunge or take its alarm from a neighbor. A bat that would make just the same swerve without it (the same way, as far, and at the same moment) doesn't count, and nor does one that would be caught.
- It counts them only until the jaws close, a quarter of a second after the press. An alarm can spread further after that, and the arrow doesn't show it. So on some nights, about one arrow in twenty points the other way from most of the bats once the alarm has finished spreading.
- It points the way that more of them go. With a tie, or with no such bat, there's no arrow. The coach's "Now!" takes its place.

There are seven nights, all open from the start, and each is the same every time. Each opens with a demonstration, which can't be paused, even by someone who wants less motion. On the first two, a coach says when to strike, and time slows when a strike would catch. Bats that are still in the air can be caught after the last has come out, so a night is only lost when those have gone too. Such a win has none to spare, and earns one star. Stars go by how many were still inside at the last bite, and the browser keeps your best. P pauses, R restarts, M mutes and ? shows the help. Muting, in any tab, silences everything within a tenth of a second, even the rest of a tune, and unmuting doesn't bring that back.

In high contrast (forced colors), a star that isn't earned is a dot, a moon that isn't won is a ring, and the open night's or season's button is highlighted.

## Seasons

A season is ten new caves, and one colony that has to last through them.

- **Opening one.** The Season button draws a number from 1 to 9999, never the one that's open, and so does the big button after a win on night 7. Or type a number beside it, and press Enter. Only digits are taken, with any zeros in front or spaces around them, and anything else is refused with a message. Going to type pauses a hunt, even on the way past with Tab, and no typed key reaches the game. Escape goes back to the big button. Typing the open season's own number opens it afresh.
- **Its caves** have 2, 2, 3, 3, 3, 4, 4, 4, 5 and 5 snakes. The season's number and the night's alone decide where they hang, the stream and the weather. Every season has a clear night, a mist, a gale and a waterfall, and never the same weather two nights running. No two rings overlap.
- **Its colony** is 900 bats on the first night, and then the bats that were to spare the night before and 300 newcomers. A night is played by the rules above, starts with 30 bats out, and has no coach or stars.
- **Every night can be won,** with any colony that can be brought to it. It opens within half a second, on a demonstration that costs no bats, wins, and has a gold bat among its meals. Each cave is built around those strikes, which win before the 300th bat is out, so a larger colony makes no difference to them. A snake that's left until last may not get a pup from a small colony.
- **Its end.** One lost night ends it, and winning the tenth completes it. The big button then starts the same season's first night at once, and Restart does that at any time, so no night can be tried twice in one run. Choosing a night or a season abandons the run without asking, and so does reloading or closing the page in the middle of a hunt.
- **Carrying it on.** The browser keeps a run from the moment that one of its first nine nights is won, however long it waits. It ends only when its next night is started or it's abandoned, in a tab that shows it. Meanwhile the page opens on that next night's demonstration, with the same caves, colony and score as if it had stayed open, and a line says so until the night is started. Coming back never changes the stars or the best. With no run kept, or a damaged one, the page opens on the first of the seven nights. If the browser refuses to keep anything, a season can still be played. A browser that's killed outright may lose its last minute of saves.
- **In several tabs,** each run is kept, and the page opens on the one that was won last. A tab only ends the run that it's showing. If two show the same run, the first to start or abandon it decides. When the other tries to start that night, it says that the run has moved on, and shows what a reload would. All of that holds while the browser refuses saves too, apart from the limits below.
- **Its score** is the nights won, and then the bats to spare on the last of them. The browser keeps the best, with its season's number, as soon as each night is won. A tie keeps the earlier one. Seasons and the seven nights never change each other's records.

## Limits

- A run that the browser won't keep may get no notice.
- With two equal runs kept, the page may open on the older, in place of one that was won in between.
- If the browser refuses to remove a run as well as to save, its night can still be played, but the run stays. A reload or another tab then gives a second try.
- Earlier versions kept all the runs in one list. Giving each a place of its own takes a few saves, which the page tries whenever it opens or keeps a run. Until the browser allows those, the runs still open, and none is lost. But one that's started or abandoned while saves are refused stays if it shares the list with another, and so can be tried again. And if the site's data is erased under a tab that shows a run from that list, the tab says that it has moved on.
- Two tabs that start one night at almost the same instant can both get a try. Of two that win at almost the same instant, only one may be kept.
- In high contrast, the colony's bar and its dots don't show, though its numbers do.
- After a swipe from the picture, a finger's tap just outside it can count as a press.
- A large font can crowd a phone's toolbar.
- P, R and M need a Latin keyboard. Their buttons work with any.
- A demonstration's timing may be too fine to copy.

## The rules that it keeps

These are proved for every input, so long as the code doesn't panic or hang. Distances are in a picture that's 1,200 wide, and a tick is a sixtieth of a second. A forecast is the game's trial of what a strike would do now.

| Rule | Where |
|-|-|
| Bats caught, escaped, inside and flying always total the colony, and no count is negative. | colony.stet |
| Bats come out calm, at 24 a second. One leaves the air only by flying out of the picture, or by being caught. | hunt.stet, colony.stet, stream.stet |
| On each tick of a hunt, a calm bat swerves exactly when it sees the head of a lunging snake, by that night's sight, or hears a neighbor's cry. So a calm colony never panics by itself. | hunt.stet, colony.stet |
| A bat sees whatever is in range, unless it's well behind or beyond a waterfall, and nothing else. | sight.stet |
| A bat cries out just after it's startled. Those within 40 hear it unless it has grown too faint, and pass it on more weakly. | bat.stet |
| A bat that sees a lunge is sent up if it's above the ring, and otherwise down. One that only hears a cry is sent the way that its neighbor was. | hunt.stet, bat.stet |
| A calm bat is always on its course. A swerve lasts two and a half seconds, and a second one can't start during it. | bat.stet, hunt.stet |
| The jaws close a quarter of a second after a strike. The snake is fed only by a bat inside its ring, and misses only if none is left there. No bat is taken from anywhere else. | hunt.stet |
| A bite takes one bat, the nearest. There are never more bats caught than strikes made, and there's one fed snake for each. | colony.stet, hunt.stet |
| The first snake starts. The turn goes to the next hungry one along the row, and never to a fed one. A strike moves only that snake, and works exactly when it's ready and the hunt is still on. | hunt.stet |
| A snake that misses is ready again after its climb, and not before. That takes a second and a half at first, never gets shorter, and is at most four and a half. A fed one stays fed. | snake.stet, hunt.stet |
| A hunt is won when every snake is fed, with the bats that are inside just then to spare. It's lost when the last bat has gone with one still hungry. The result then never changes. | hunt.stet |
| In play, a press makes one strike if the next snake is ready, and otherwise none. A press that starts or resumes a hunt makes none, and nor does time passing. | session.stet |
| A paused hunt stands still, and resumes just as it was. | session.stet, game.stet |
| The player starts each try afresh, in that night's cave with 30 bats out, and it finishes exactly when its hunt is decided. On the seven nights, a win leads to the next, or from the seventh to a season, and a loss or a restart to another try. | session.stet, game.stet |
| After every frame and press, the arrow's direction is what the forecast gives for the hunt as it stands. The coach says "Now!" only if that forecast is a catch. A forecast always ends. | session.stet, forecast.stet |
| Adding a win to the records never lowers one, and a record only changes to what that win earned. A win earns one to three stars, three exactly at par or better, and a quicker one never earns fewer. | records.stet, nights.stet |
| A season opens on the demonstration of its first night. A drawn number is from 1 to 9999, and isn't the open one. Typed text is taken exactly when, once trimmed, it's the digits of such a number. | season.stet, game.stet |
| A season's first night has 900 bats. A win leads to the next night's demonstration, with the bats that were to spare and 300 more, however long its result was shown. | season.stet, venue.stet, session.stet |
| After a lost night or a tenth win, the button starts the same season's first night, with 900 bats, and so does a restart at any time. | venue.stet, session.stet, game.stet |
| A season's cave depends only on the season's number and the night's, apart from its colony's size. It has that night's number of snakes, no two of its rings overlap, and it has no coach. The snakes and rings are checked each time that a cave is made, and one that fails is drawn again. | caves.stet, plan.stet, venue.stet, session.stet |
| A win scores its night and its bats to spare, and a loss keeps the score of the night before. A score replaces the best exactly when it has more nights, or as many with more to spare. | score.stet |
| The page only tries to keep a new run when the player has just won a season's night. What it writes can be read back unchanged, and can't overwrite the stars or the best. | game.stet, app.stet, keeping.stet, shelf.stet, kept.stet |
| If the page finds a kept run, it opens on the demonstration of that season and night, with that colony. Otherwise it opens on the first of the seven nights. The rules above on caves, colonies and scores also cover a run that's carried on. | game.stet |
| Starting a night, restarting, or choosing a night or a season never ends a kept run unless that tab was showing one. The tab then forgets it. Taking a run out of storage drops no different run that was read from there, whatever the browser refuses. That the run itself goes is only tested, and so is moving runs to their own keys. | game.stet, keeping.stet, shelf.stet |
| Unless a hunt is running, a finger or a pen going down is no press. One that has pressed as it went down makes no press with the click that follows, and a click makes at most one. That the picture and the big button go by these rules is only tested. | pressing.stet |
| Stars and the best are saved only when the player has just won, never for a demonstration, and only with that win's night and bats to spare. The game saves nothing else but kept runs and the choice to mute. | game.stet, app.stet |
| No new sound is scheduled while the game is muted. Silencing those that already were is only tested. | sound.stet, app.stet, package.stet |

The claims in game.stet, app.stet, keeping.stet, pressing.stet and sound.stet also rest on Stet's experimental model of a page.

The proofs stop short of these, which are only tested.

- The geometry that those rules rest on: distances, the stream's path, where a snake's head is, and how far and which way a swerve moves a bat once it has been sent up or down.
- That a miss folds the stream toward or away from the next snake.
- That the forecast is right. A catch that the coach promises is made, and the arrow keeps its rule, which is compared with a slow model in random hunts.
- That the page goes on with the hunt that a press or a frame leaves. The rules above say what each does to a hunt, but no proof stops the page from then replacing it. It does so on purpose when a run has moved on in another tab.
- That time does pass in play, at the same speed on every screen, and that a late press can't skip the result.
- That the same presses at the same moments give the same hunt, by one recording of each night, and by comparing random sessions with a bare hunt.
- That each of the seven nights can be won with three stars, that any snake that's left until last can feed on a pup, and that hammering the button seldom wins.
- That every night of every season can be won. Each time that a cave is made, its demonstration is played with 300 bats, and the cave is drawn again unless that wins on a gold bat with bats to spare. slow/every_night.stet makes all 99,990. It finds that no two are alike, that none takes more than five attempts, and that each demonstration also wins on a gold bat with the largest colony. Colonies between those two are only sampled.
- That every season has each kind of weather, which is tried for all 9,999, and that a cave has its night's weather.
- That a win does reach the browser's storage, that saving it does nothing else to the records there, and that seasons and the seven nights keep to their own.
- Which runs are in the browser's storage: that a win puts the right one there, that it's found again unless it's damaged, that it goes once it's started or abandoned, and that other tabs' runs stay. So it's only tested that neither a reload nor a second tab gives a second try at a night, which the limits above and a killed browser can still do. Three tabs are compared with a plain list, in random turns with saves allowed or refused.
- The page: that one key, click or tap is one press, that a swipe or a pinch is none outside a hunt, that typing pauses a hunt and reaches nothing else, and its other controls, pausing when the tab is hidden, counts, result, stars, the line about a run that's carried on, and fit on a phone or in a small window, and pixels of the bats, snakes, rings, arrow and waterfall. Calm bats have a contrast of at least 3.5 to 1 with the wall, once they're out of the throat's shadow.
- In the scripts in test/, since a page test can't do them: that a tap as wide as a finger goes to whatever its middle is in, at seven window sizes, that muting cuts off every sound, that stars, moons and buttons can be made out in both themes of high contrast, that the hunt pauses when its window loses the focus, that a strike is heard, that the picture comes back after the browser wipes a canvas, and that a season opens within half a second. The two nights that take five attempts were timed by hand: at most 0.13 seconds, or 0.47 with the processor slowed four times.

The rest of the picture has only been looked at. Tests cover which events call for a sound, apart from the tune that completes a season, but not how any of them sounds.

## The code

It's all in site/src.

- **Rules,** with no vars or views: world, stream, sight, bat, colony, snake and hunt. On top of those are nights, forecast, instinct (the coach), venue (a night of either kind), session (real time and the button), events and records.
- **Seasons' rules:** season (its numbers and colony), climate, caves (which proposes a cave, with sketch's help), plan (which checks it), score, kept (the runs that are waiting between nights) and shelf (where the browser keeps them).
- **State:** game, keeping (this tab's kept run), pressing (touches and clicks), commands and sound.
- **Views:** app, toolbar, season_picker, stage, season_result, panel, help and stars. paint/ draws the canvas.

It uses Stet's look, icons, dialog, shortcuts and tooltips. Three parts that might have fitted were left. The result isn't a dialog, since a modal one would take the focus from the one button. Space and Enter aren't shortcuts, since they press that button, and have to give way to any other that has the focus. A refused number's message isn't a toast, since it belongs beside its field until that's corrected or left. Nor is the line about a run that's carried on, since it has to stay until the night starts, and a toast would cover the big button in a small window.
