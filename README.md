# Snakes at the Cave Mouth

A one-button game on a 2D canvas. At dusk, hundreds of bats pour out of a cave under a row of hanging snakes, and you have to feed every snake before the cave empties. Calm bats dodge, so the trick is to miss on purpose, and fold the stream into another snake's reach.

It's written in Stet, whose pages are experimental. It has only been tried in Chromium.

    stet run --watch    # serves it locally, and needs Node 22.15 or later
    stet test           # the page's tests need Chromium
    stet prove
    stet release        # writes the site to site/dist

## How to play

Press Space or Enter, tap the picture, or use the big button. The snake with the solid ring lunges, and bites inside that ring. If it misses it has to climb back, for a second and a half at first, and longer as it tires.

- **Dark bats** swerve from a lunge that they see: up if they're above the ring, and down if they're below it.
- **Gold bats** are in the middle of a swerve, and can't dodge again.
- **Pale pups** are too slow to dodge. They feed a snake that has nobody left to feint for it.

The arrow in the solid ring speaks only for the strike that the button would make now, whatever other snakes have just done. The coach and the demonstrations go by it too.

- It counts the bats that this strike would startle, whether they see the lunge or take its alarm from a neighbor. A bat that would make just the same swerve without it (the same way, as far, and at the same moment) doesn't count, and nor does one that would be caught.
- It counts them only until the jaws close, a quarter of a second after the press. An alarm can spread further after that, and the arrow doesn't show it.
- It points the way that more of them go. With a tie, or with no such bat, there's no arrow.

There are seven nights, all open from the start, and each is the same every time. Each opens with a demonstration. On the first two, a coach says when to strike, and time slows when a strike would catch. Bats that are still in the air can be caught after the last has come out, so a night is only lost when those have gone too. Stars go by how many were still inside at the last bite, and the browser keeps your best. P pauses, R restarts, M mutes and ? shows the help.

## The rules that it keeps

These are proved, for every input, of calls that return.

| Rule | Where |
|-|-|
| Bats caught, escaped, inside and flying always total the colony, and no count is negative. | colony.stet |
| A calm bat is startled only by a danger that it can see, or by a startled bat close by. A calm colony never panics by itself. | colony.stet |
| A calm bat is always on its course. One that sees a danger is always startled, and it can't start a second swerve during the first. | bat.stet |
| The only danger is the head of a lunging snake. | hunt.stet |
| Nothing is seen that's out of range, well behind, or beyond a waterfall. | sight.stet |
| A bite catches one bat if any is in reach, and otherwise none. There are never more bats caught than strikes made, and there's one fed snake for each. | colony.stet, hunt.stet |
| The turn goes to the next hungry snake along the row, and never to a fed one. A strike moves only that snake, and works exactly when it's ready and the hunt is still on. | hunt.stet |
| A snake that misses climbs for at least a second and a half, and a fed one stays fed. | snake.stet, hunt.stet |
| A hunt is won when every snake is fed, and lost when the last bat has gone with one still hungry. The result then never changes. | hunt.stet |
| Adding a win to the records never lowers one. | records.stet |

These are only tested.

- The geometry that those rules rest on: distances, the stream's path, the size and direction of a swerve, and that a bat does see what's in plain view.
- That a hunt hands the colony the right sight and dangers. Random hunts on every night check each swerve for a cause.
- That a miss folds the stream toward or away from the next snake, and that a catch that the coach promises is made.
- That the arrow keeps its rule, which is compared with a slow model in random hunts, and that it's up to date on every frame.
- That the same presses at the same moments give the same hunt, by one recording of each night.
- That every night can be won with three stars, and that hammering the button seldom wins.
- The page: its controls, pausing, counts, stars, saving and fit on a phone, and pixels of the bats, snakes, rings, arrow and waterfall.

The rest of the picture has only been looked at. Tests cover which events call for a sound, but not how they sound.

## The code

It's all in site/src.

- **Rules,** with no vars or views: world, stream, sight, bat, colony, snake and hunt. On top of those are nights, forecast, instinct (the coach), session (real time and the button), events and records.
- **State:** game, commands and sound.
- **Views:** app, toolbar, stage, panel, help and stars. paint/ draws the canvas.

It uses Stet's look, icons, dialog, shortcuts and tooltips. Two parts that might have fitted were left. The result isn't a dialog, since a modal one would take the focus from the one button. Space and Enter aren't shortcuts, since they press that button, and have to give way to any other that has the focus.
