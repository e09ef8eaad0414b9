# Snakes at the Cave Mouth

This is a one-button game for a web browser. At dusk, hundreds of bats pour out of a cave under a row of hanging snakes, and you have to feed every snake before the cave empties. Calm bats dodge, so the trick is to miss on purpose, and fold the stream into another snake's reach.

## Run it, and win a night

You need Stet, which the game is written in, and Node 22.15 or later. Run this in the project's folder:

    stet run --watch

1. Open http://127.0.0.1:8080. The first night, The Feint, is playing a demonstration.
2. Press Space to start your own hunt. A coach speaks through the big button.
3. When it says "Feint!", press Space. Jade misses, and the bats that she startles turn gold and swerve up toward Coral.
4. When it says "Now!", press Space, and Coral catches a gold bat.
5. When it says "Now!" again, press Space, and Jade catches a pale pup.

The page says "Every snake is fed", with three stars and about 720 bats to spare. If you miss, keep following the coach, or press R to try again.

## How to play

Press Space or Enter, tap the picture, or use the big button. The snake with the solid ring lunges, and bites one bat inside that ring. If it misses, it has to climb back, which takes longer as it tires. Either way, the turn passes to the next hungry snake.

- **Dark bats** are calm. They swerve from a lunge that they see, and alarm their neighbors. The arrow in the ring shows which way most would go.
- **Gold bats** are in the middle of a swerve, and can't dodge again.
- **Pale pups** are too slow to dodge. They feed a snake that has nobody left to feint for it, though only a few pass through each ring.

The bats that are still inside at your last bite are your bats to spare. On each of the **seven nights**, they earn up to three stars. In a **season**, one colony has to last through ten new caves, so the bats that you spare are the ones that you hunt next. You can close the page between a season's nights, and carry on another day.

P pauses, R restarts, M mutes and ? shows the help.

## What's proved, and what's only tested

Stet proves these for every input, so long as the code doesn't panic or hang.

- Bats caught, escaped, inside and flying always total the colony.
- A bat swerves only from a danger that it can see, or from an alarmed neighbor.
- A strike catches at most one bat, a snake that misses needs time to climb back, and a fed one leaves the rotation.
- A hunt is won when every snake is fed, and lost when the last bat has gone with one still hungry.
- A season's colonies and scores follow from the bats that were to spare.
- Only a win of your own is saved as a record.

These are only tested.

- The geometry is right, so that a miss really folds the stream toward or away from the next snake.
- The coach and the arrow foretell what a strike will do.
- Every night can be won.
- The browser really keeps your records and your run.
- The page shows the hunt, plays its sounds, and takes each key, click or tap as one press.

Most of the picture has only been looked at, and no test judges how a sound sounds.

## The finer rules

Each table has rules that are proved, with the files in site/src that claim them. The rules around the tables are at most tested. The proofs about the page's state and storage also rest on Stet's experimental model of a page.

Distances are in a picture that's 1,200 wide, and a tick is a sixtieth of a second.

### The hunt

| Proved | Where |
|-|-|
| Bats come out calm, at 24 a second. One leaves the air only by flying out of the picture, or by being caught. No count of bats is ever negative. | hunt, colony, stream |
| On each tick, a calm bat swerves exactly when it sees the head of a lunging snake, or hears a neighbor's cry. So a calm colony never panics by itself. | hunt, colony, bat |
| A bat sees whatever is in that night's range, unless it's well behind or beyond a waterfall, and nothing else. | sight |
| A bat cries out just after it's startled. Those within 40 hear it unless it has grown too faint, and pass it on more weakly. | bat |
| A bat that sees a lunge is sent up if it's above the ring, and otherwise down. One that only hears a cry is sent the way that its neighbor was. | hunt, bat |
| A calm bat is always on its course. A swerve lasts two and a half seconds, and a second one can't start during it. | bat, hunt |
| The jaws close a quarter of a second after a strike. They take the nearest bat inside the ring, never one from anywhere else, and miss only if none is left there. There's one fed snake for each bat that's caught. | hunt, colony |
| The first snake starts, and the turn goes to the next hungry one along the row. A strike moves only that snake, and works exactly when it's ready and the hunt is still on. | hunt |
| A snake that misses is ready again after its climb, and not before. That takes a second and a half at first, never gets shorter, and is at most four and a half. A fed one stays fed. | snake, hunt |
| Bats in the air can still be caught once the cave is empty. A win's bats to spare are those inside on the tick of its last bite, and a result never changes. | hunt |

The geometry under those rules is only tested: distances, the stream's path, where a snake's head is, and how far and which way a swerve moves a bat once it has been sent up or down. Tests also check that the same presses at the same moments give the same hunt, and that time passes at the same speed on every screen.

### Pressing

| Proved | Where |
|-|-|
| In play, a press makes one strike if the next snake is ready, and otherwise none. A press that starts or resumes a hunt makes none, and nor does time passing. | session |
| The player starts each try afresh, in that night's cave with 30 bats out, and it finishes exactly when its hunt is decided. | session, game |
| A paused hunt stands still, and resumes just as it was. | session, game |
| Unless a hunt is running, a finger or a pen going down is no press. One that has pressed as it went down makes no press with the click that follows, and a click makes at most one. | pressing |

It's only tested that the picture and the big button go by those rules, and that the page goes on with the hunt that a press or a frame leaves.

- In a running hunt, a finger strikes as it goes down, so two fingers at once spend two snakes' turns. At any other time only a tap is a press, and a swipe or a pinch just scrolls or zooms. The browser decides what's a tap, and allows for a slip of a few pixels. A pen counts as a finger.
- A finger that's still down when the button changes its job makes no press as it lifts.
- A tap whose middle is in the picture is the picture's, however near the toolbar it is.
- A double click is two presses. One late press can't skip a result, but steady pressing goes on through it.
- Space strikes with Alt held. With Shift, it only works on the focused big button, as it's let go.
- The hunt pauses when its tab is hidden or its window loses the focus.

### The arrow and the coach

Both go by a forecast, which is the game's trial of the strike that the button would make now, whatever other snakes have just done. So do the seven nights' demonstrations.

| Proved | Where |
|-|-|
| After every frame and press, the arrow's direction is what the forecast gives for the hunt as it stands. The coach says "Now!" only if that forecast is a catch. A forecast always ends. | session, forecast |

That the forecast is right is only tested, against a slow model in random hunts.

- The arrow counts the bats that this strike would startle before the jaws close, whether they see the lunge or take its alarm from a neighbor. A bat that would make just the same swerve without it (the same way, as far, and at the same moment) doesn't count, and nor does one that would be caught.
- It points the way that more of them go. With a tie, or with no such bat, there's no arrow. The coach's "Now!" takes its place.
- Only the first two of the seven nights have a coach. On those, time slows when a strike would catch.

### The seven nights

| Proved | Where |
|-|-|
| A win leads to the next night, or from the seventh to a newly drawn season. A loss or a restart leads to another try. | session, game |
| A win earns one to three stars, three exactly at par or better, and a quicker one never earns fewer. Adding it to the records never lowers one, and a record only changes to what that win earned. | records, nights |

- All seven are open from the start. Each is the same every time, and opens with a demonstration.
- Each can be won with three stars, and a win with none to spare earns one. Any snake that's left until last can feed on a pup, and hammering the button seldom wins.

### Seasons

A run is one player's progress through a season.

| Proved | Where |
|-|-|
| A season opens on the demonstration of its first night. A drawn number is from 1 to 9999, and isn't the open one. Typed text is taken exactly when it's the digits of such a number, with any zeros in front or spaces around them. | season, game |
| The first night has 900 bats. A win leads to the next night's demonstration, with the bats that were to spare and 300 newcomers, however long its result was shown. | season, venue, session |
| One lost night ends a run, and the tenth win completes it. The button then starts the same season's first night at once, with 900 bats, and so does a restart at any time. | venue, session, game |
| A cave depends only on the season's number and the night's, apart from its colony's size. The ten have 2, 2, 3, 3, 3, 4, 4, 4, 5 and 5 snakes, and no two rings overlap. The snakes and rings are checked each time that a cave is made, and one that fails is drawn again. | caves, plan, venue, session |
| A run's score is the nights won, and then the bats to spare on the last of them, so a loss keeps the score of the night before. A score replaces the best exactly when it has more nights, or as many with more to spare. | score |

- The Season button draws a number. Or type one beside it, and press Enter. Any other text is refused with a message, and the open season's own number opens it afresh.
- Going to type pauses a hunt, even on the way past with Tab, and no typed key reaches the game. Escape goes back to the big button.
- A season's night is played like any other, but has no coach or stars.
- Each of the 9,999 seasons has a clear night, a mist, a gale and a waterfall, and never the same weather two nights running.
- A night opens within half a second, on a demonstration that costs no bats, wins, and has a gold bat among its meals. Its strikes win before the 300th bat is out, so every night can be won with any colony that can be brought to it. That's checked with 300 bats each time that a cave is made. slow/every_night.stet checks all 99,990 with the largest colony, and finds that no two are alike and that none takes more than five attempts to make. Colonies between those two sizes are only sampled.

### What the browser keeps

| Proved | Where |
|-|-|
| Stars and the best score are saved only when the player has just won, never for a demonstration, and only with that win's night and bats to spare. The game saves nothing else but runs and the choice to mute. | game, app |
| The page only tries to keep a new run when the player has just won a season's night. What it writes can be read back unchanged, and can't overwrite the stars or the best. | game, app, kept/ |
| If the page finds a kept run, it opens on the demonstration of that season and night, with that colony, and the rules of seasons cover it as before. Otherwise it opens on the first of the seven nights. | game |
| Starting a night, restarting, or choosing a night or a season never ends a kept run unless that tab was showing one, and the tab then forgets it. Taking a run out of storage drops no different run that was read from there, whatever the browser refuses. | game, kept/ |

What the storage then holds is only tested, in part by comparing three tabs with a plain list while saves are allowed or refused.

- The browser keeps each night's best, and the best score with its season's number, as soon as a night is won. Seasons and the seven nights never change each other's records, and coming back changes neither.
- It keeps a run from the moment that one of its first nine nights is won, however long it waits. When the page opens on that run, a line says so until the night is started. A damaged run counts as none.
- A kept run ends only when its next night is started or it's abandoned, so no night can be tried twice in one run. Restarting, or choosing a night or a season, abandons a run without asking. So does reloading or closing the page in the middle of a hunt.
- With several tabs, each one's run is kept, and the page opens on the one that was won last. If two show the same run, the first to start or abandon it decides. When the other tries to start that night, it says that the run has moved on, and shows what a reload would.
- Those rules for ending a run hold while the browser refuses saves too. If it refuses to keep anything, a season can still be played.

### Sound and looks

| Proved | Where |
|-|-|
| No new sound is scheduled while the game is muted. | sound, app, package.stet |

- Muting, in any tab, silences everything within a tenth of a second, even the rest of a tune, and unmuting doesn't bring that back.
- In high contrast (forced colors), a star that isn't earned is a dot, a moon that isn't won is a ring, and the open night's or season's button is highlighted.
- Calm bats have a contrast of at least 3.5 to 1 with the wall, once they're out of the throat's shadow.
- The page fits a phone or a small window, and the picture comes back if the browser wipes a canvas.

## Limits

- The game has only been tried in Chromium, with touch and high contrast emulated.
- The arrow doesn't show how an alarm spreads after the jaws close. On some nights, about one arrow in twenty points the other way from most of the bats once it has finished spreading.
- A demonstration's timing may be too fine to copy, and it can't be paused, even by someone who wants less motion.
- In a season, a snake that's left until last may not get a pup from a small colony.
- After a swipe from the picture, a finger's tap just outside it can count as a press.
- In high contrast, the colony's bar and its dots don't show, though its numbers do.
- A large font can crowd a phone's toolbar.
- P, R and M need a Latin keyboard. Their buttons work with any.
- A run that the browser won't keep may get no notice, and a browser that's killed outright may lose its last minute of saves.
- With two equal runs kept, the page may open on the older, in place of one that was won in between.
- Two tabs that start one night at almost the same instant can both get a try. Of two that win at almost the same instant, only one may be kept.
- If the browser refuses to remove a run as well as to save, its night can still be played, but the run stays. A reload or another tab then gives a second try.
- A run waits in a shared list until the browser allows the few saves that give it a place of its own. The page tries those whenever it opens or keeps a run, and meanwhile the run still opens. But if it's started or abandoned while saves are refused and the list holds another, it stays, and can be tried again. And if the site's data is erased under a tab that shows it, the tab says that it has moved on.

## The code

    stet test           # the page's tests need Chromium, and with --scripts, Python 3
    stet prove
    stet release        # writes the site to site/dist

After any change to the rules or to how caves are made, play every night of every season too. It takes about five minutes on four cores, so it's not among the tests.

    stet build slow/every_night.stet -o tmp/every_night && tmp/every_night

The program is in site/src.

- **The rules** have no vars or views. They start with world, stream, sight, bat, colony, snake and hunt. On top of those are nights, forecast, instinct (the coach), venue (a night of either kind), session (real time and the button), events (what calls for a sound) and records.
- **A season's rules** are in season (its numbers and `Run`), climate, caves (which proposes a cave, with sketch's help), plan (which checks it) and score.
- **The state** is in game. pressing decides which keys, touches and clicks are presses, commands works the toolbar's tools, and sound plays the events.
- **A kept run** goes through kept/. game tells tab_run, which holds this tab's run, and that calls run_store, which adds, finds and removes the runs of all the tabs. A new run is saved in inbox, the shared list under the key "runs", and moves at once to one of own_keys, such as "runs/1". run_list reads, saves and erases what one key holds.
- **The views** are app, toolbar, season_picker, stage, season_result, panel, help and stars. paint/ draws the canvas.

A file's tests are beside it, and layout.tests has those of window sizes. The tests share helpers.tests for steps on a page, and rule_helpers.tests for the rest. The scripts in test/ do what a page test can't, such as listening, or tapping with a pen or a wide finger. There chromium.py drives the browser, and player.py plays the game.

The page uses Stet's look, icons, dialog, shortcuts and tooltips. Three parts that might have fitted aren't used. The result isn't a dialog, since a modal one would take the focus from the one button. Space and Enter aren't shortcuts, since they press that button, and have to give way to any other that has the focus. A refused number's message isn't a toast, since it belongs beside its field until that's corrected or left. Nor is the line about a run that's carried on, since it has to stay until the night starts, and a toast would cover the big button in a small window.
