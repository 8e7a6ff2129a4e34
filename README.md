# Frost in the Peach Orchard

A one-button game on a 2D canvas. On a still spring night, cold air pools in the hollows of a peach orchard while a thin warm layer lies above the trees. A tall fan turns slowly over them. Hold it still to blow warmth down on the blossoms that need it, and make that warmth last until dawn.

It's written in Stet, whose pages are experimental. It has only been tried in Chromium.

## Playing

Choose one of five orchards, and "One night" or "Whole spring". A night takes 72 seconds. The three goals, one for each star, are shown before it starts, and are marked on the blossom gauge while it lasts.

- **Hold Space, the button or the orchard itself** to stop the fan and blow hard. Let go, and it turns again. P or Escape pauses, and M silences it.
- **White ground is frost,** and blue blossoms are dying. The glowing sheet at the top of the tower is the warm layer, which dims where you draw on it and soon evens out.
- **Aim at the frost.** The whole orchard shares one warm layer, so warmth that's wasted on high ground is lost to the hollows. The advice names the way to aim, and N, E, S and W are marked around the orchard.
- **Don't spend it all early.** Warmth that's brought down is soon lost to the sky, so a long hold before the frost leaves less for when it's needed.

At sunrise the harvest is mapped beside each tree's coldest moment. Point at a tree, or tap it, to see a chart of its whole night. Both maps and the chart fit a window of 1366×650, and on a phone a tap leaves the whole chart in view. The table's four columns fit a phone 360 px wide. Each orchard's best night and best spring are kept in the browser, and the list shows them as numbers, on a phone too.

    stet run --watch    # serves it at http://127.0.0.1:8080, and needs Node 22.15 or later
    stet test           # the page tests need Chromium
    stet test --scripts # also runs the scripts in test/, which need Python 3.10 or later
    stet prove
    stet release        # writes the site to site/dist

## What stays in view

- **Every dusk** shows the chosen orchard, both ways to play, the goals, the buttons, and a spring's night, frost point and blossoms left. That holds at 360×740, 360×640, 375×553 and 844×390, with a touch screen or without. All five orchards fit at 360×640, and the whole dusk at 360×740.
- **Where the list of orchards doesn't fit, it scrolls,** and opens at the chosen one. It then has a scroll bar, and an arrow at each end that has more beyond it.
- **On a short screen,** the opening words say only how to hold the fan, and a spring's night takes their place. A dusk that's 560 px high or less has no forecast.
- **While a night runs, nothing covers the advice or the buttons.** With the browser's font size at up to 24 px, they're in view together with the clock and the three gauges' numbers, and the text is as large as was asked. The key to the colors and the forecast give way first.
- **The limit** is a window that's 500 px high, or 320 px if it's at least 568 px wide. In a lower one the clock and the gauges may need a scroll, and the advice and the buttons stay in view down to 320×256, which is a zoom of 400%.
- **After the browser's graphics are reset,** the orchard and the land under the maps are drawn as before, as soon as the browser gives the canvases back. That goes for a pause too.
- **In a high-contrast theme,** light or dark, what's chosen and the gauges' bars have the theme's highlight, and the report has its background. The line for "Had you never held" is dashed. The orchard, the maps and the key to the blossoms keep their own colors.
- **The notice that nothing could be saved** has a strip of its own above the orchard, and stays until it's dismissed. One that comes in a pause is in the pause menu until the night goes on.

## The advice

While the fan turns, each message stays up for at least two seconds of the night's own time, which a pause doesn't use up. Each night starts afresh, also when it's started over.

- **Once its two seconds are up,** a message gives way as soon as another fits. The new one is whichever fits then, and gets two seconds of its own. Those in between are skipped.
- **A hold's advice doesn't wait.** Letting go brings the message that fits at once, and starts its two seconds.
- **Nor does the start or the end of a frost,** or the loss of the last blossom. The advice never hides a frost, and that rule outranks the two seconds. So a tree that hovers at the frost point can bring a brief message. A warning that only changes its direction waits out its two seconds.
- **The box's color, and what a screen reader hears,** go with the message that's on the screen.

## A whole spring

A spring is three nights on one orchard's land. Each dusk brings fresh air and a fresh warm layer, and the fan starts at north. Everything that shows, sounds or warns of frost follows the night's frost point, which is −2° for a single night.

| Night | Frost point | Warm layer | The trees have |
|-|-|-|-|
| Pink Bud | −3° | 4° | tight buds |
| Full Bloom | −2° | 6° | open blossoms |
| Petal Fall | −1° | 5° | pale blossoms among first leaves |

- **The trees carry over.** Each begins a night exactly as the last sunrise left it, with any harm that hasn't yet killed a whole blossom.
- **The first two sunrises** bring no peaches and record no best. They report the blossoms left and those lost that night.
- **The third** turns each survivor into a peach, and ends the spring. Its report shows the cold of whichever night you pick. "Had you never held" means never in this spring.
- **Each orchard has at most one spring under way,** which is saved at each sunrise. Reloading, leaving or restarting an unfinished night drops only that night.
- **A finished night counts once,** and only "Start the spring over" undoes it. That asks first, and drops no best.
- **A night counts only if the saved spring is still as it was at its dusk.** If another tab has moved it on or started it over, the page says so, and offers the spring as it's saved.
- **A saved spring that can't be read is dropped,** and costs no best.

## The rules, and how each is checked

A night passes in ticks, 20 to a second. The ground is divided into cells, each with its own air among the trees and its own patch of the warm layer. What's proved of a night holds for a single night and for each night of a spring.

The proofs cover the rules in site/src/rules, how a best or a spring is updated, and the question before a spring is started over. They leave out three things, which are only tested:

- **The page's use of the rules,** and all that it shows.
- **Saving in the browser,** and reading back what was saved.
- **That nothing panics,** by an overflow or an index out of range. Those are checked at run time, and tested on whole nights and springs of generated play.

| Rule | Proved | Only tested |
|-|-|-|
| Cold air drains downhill. | Every tick drains the air. Draining neither makes nor loses heat, and leaves the warm layer alone. It never moves cold uphill: the ground below any height, taken as a whole, gets no warmer. Some cold does move down if any cell is no warmer than a lower neighbor, and is at least 0.0001° colder than the layer over it. | Which cells are neighbors, and the shape of the land. How fast cold drains, and how deep it gathers in the hollows. |
| The fan only mixes warmth that's already there. | In each tick, the fan changes only the cells in its draft. There the trees' air gains exactly what the layer above it loses, and is never warmed past that layer. Whatever the player does, no tick adds heat to the air or to the warm layer as a whole, and no air gets warmer than the warmest that there was at dusk. | Each cell's bearing from the fan, and the draft's width and strength. The forecast, and how fast the air cools and the layer evens out. That the warmest air at dusk is the warm layer. |
| Holding stops the fan, and blows hard. | The heading stays the same in just those ticks when the fan is held, and otherwise turns clockwise by a fixed step. A held fan stirs at least three times as much as a turning one. | How fast it turns. That keys, mice and fingers hold it and let it go, as a canceled touch does too. That keeping a key down doesn't undo a pause. |
| A tree loses blossoms by how cold it got, and for how long. | Each tree takes one reading at dusk and one in each tick, from the air of its own cell, and none is ever rewritten. Each reading adds as much harm as it's below that night's frost point, and warmer air adds none. The total harm, with any from earlier nights, sets the loss. Of two trees on one night, one that began with at least as much harm, and was never the warmer, never has more left. | The numbers: each night's frost point, and that a blossom dies for each three minutes at one degree below it. Finding a cell's place in the list of cells. |
| Lost blossoms never return. | No tick of a night adds a blossom to any tree, and nor does going from a spring's sunrise to its next dusk. | That the canvas shows just the living ones. |
| Each tree begins a night as the last sunrise left it. | A spring begins with no harm. Its first two sunrises save each tree's harm exactly, with the night's holds, and the next dusk gives each tree just that harm, in the next night's weather. The third sunrise ends the spring. | That no tree is already freezing at dusk. That a saved spring reads back the same, and that one which can't be read is dropped alone. That replaying its holds gives the earlier nights' temperatures for the last report. |
| A finished night counts once. | A night counts just when its orchard's spring is still as it was at that night's dusk. Counting it moves the spring on, so it can't count twice. One that doesn't count changes no spring, and none touches another orchard's. Unless a saved spring can't be read, only starting it over or ending it drops a finished night. "Start the spring over" acts only after the player has agreed. | That a night that didn't count gives no peaches and records no best. That the page saves at each sunrise and at no other point of a night, and that it judges by what other tabs have saved. That a spring outlasts a reload. That it outlasts a crash was tried by hand, by killing Chromium a second after each sunrise. |
| Each survivor yields one peach. | There's a harvest just when a single night, or a spring's third, has had all its ticks. Each tree's peaches are its living blossoms, and the total is their sum. Its coldest moment on a night is the first of that night's lowest readings. | That the canvas, the maps, the chart and the table show those figures for the night that's picked, and that the land under the maps lies under the right trees. |
| Your best harvest is kept. | Recording a harvest keeps the greater of it and the best that it's filed under, and changes no other best. | That an orchard's best night and best spring are filed apart. That the page records each harvest that counts, and that the browser keeps it. That a spare copy brings it back after a crash, and that the better of the two copies counts. |
| The advice never hides a frost. | While the fan turns, it warns that there's frost just when a living tree is freezing. It doesn't give that warning during a hold, but never calls the hold needless while such a tree is in the draft. It says that all is lost just when it is. All this is true of the message that's up, however long it has been there. | Which way it says the frost is, and each tree's bearing. When it says that frost is close, that it's off to one side, that warm air is coming down, or that the layer is spent. |
| The advice stays up long enough to read. | Each message is the one that fitted when it came up. While the fan turns, it stays for 40 ticks, and then for just as long as it fits. Only a hold, a frost's start or end, or the loss of the last blossom cuts it short. During a hold, the message is always the one that fits. Letting go brings the one that fits then, with 40 ticks of its own. | That the page looks at the advice after every tick, and starts afresh at each dusk. That 40 ticks are two seconds, pauses aside. That the box has that message's words and color, and is marked as a status for screen readers. No screen reader has been tried. |
| A night takes 72 seconds. | | The pace at 4, 7, 60 and 144 frames a second, that a stall slows the night down, and that pausing or leaving the window stops it. |

Page tests play whole nights, and read back the gauges, the chart, and every tree on the maps and in the table. They sample the canvas for frost, the warm layer and the fan's aim. On one single night, and at each sunrise of one spring, they check each tree's blossoms or peaches bud by bud, apart from the buds behind the tower's mast and dead buds that living ones overlap. They measure the goals, the table and the chart on a 360×740 phone, and the goals, the maps and the chart at 1366×650, for a single night and for a spring. At 844×390 they measure the choice of what to play, the goals and the button that starts the night, on a first visit and at each dusk of a spring. Other tests check that the compass marks clear the trees, the mast and the blades at ten sizes of canvas. Which letter is painted on a mark isn't read back. Tests check when the fan, the ice and the sunrise chime are heard, but nobody has listened to the sounds.

None of "What stays in view" is proved. Page tests check the dusks and the notice. They can't set a font size or a contrast theme, or reset the graphics, so the scripts in test/ do those to the built page in Chromium.

| What | Tested | Only tried by hand |
|-|-|-|
| The dusk on a phone | Every dusk of every orchard at the four sizes, with a touch screen and without. That whatever scrolls has a bar. | The arrows at the ends of a list that scrolls. |
| Larger text | The frost warning and four other messages, at 16, 20 and 24 px on fifteen screens, which include the limits. That the text grows with the font size. | The sizes of window between those, and the sunrise's panel. |
| A reset of the graphics | That the picture is the same, pixel for pixel, after Chromium's GPU process restarts at dusk, in a pause and in the report. The same when only some canvases are lost, and come back in any order. | That it takes under a second. A reset while the night runs, and choosing an orchard during one. |
| High contrast | In Chromium's light and dark themes at 1280×800, the contrast of the words, icons, marks and choices on a spring's screens. The gauges' bars, both keys, and that the report hides the orchard. | The outline of the advice, and the notice. That the colors without such a theme are unchanged, apart from two that are tested. |
| The notice | That it covers nothing at dusk, at night, in a pause and at sunrise, at five sizes of window, and that it stays until it's dismissed. | With larger text. |

Touch, the font sizes and the themes were emulated, and the GPU was one in software. No real phone, graphics driver or Windows theme has been tried.

## The balance

Watching the frost and aiming at it beats tapping or leaning on the button, on every night and in every spring. These players say what that means. In a spring, each does the same on every night, and the aimer's worries move with the frost point.

| Player | What it does | What it must earn |
|-|-|-|
| The aimer | Judges by the trees' present temperatures, and makes every hold last at least half a second. | Three stars, and at least 75 peaches more than every tapper and leaner. None if it starts at dusk, on trees that are still warm. |
| Twelve tappers | Repeat one rhythm until dawn: 0.25 s down and 0.5 s up, 0.5 and 0.5, 1 and 1, or 2 and 1. The first press is at 0, 25 or 40 s. | Two stars at most. |
| Sixteen leaners | Hold until dawn on one of the eight compass points, from the first time that the fan points there after 0 s or after 25 s. | One star at most. |
| The beginner | Does just as the advice on the screen says, but lets go 0.4 s late. | At least one star, and at least two at Home Hollow. |
| The idler | Never holds. | No star. |

None of this is proved. A test plays every one of these players on every single night and through every spring, and since the weather has no chance in it, that settles how each fares. It says nothing of other ways to play. The aimer is tried worrying at −1.4°, −1.6° and −1.8°, and the 75 peaches are counted from the one at −1.6°. The beginner is tried holding just on the named compass point, and from the edge of that point's eighth of the circle.

## Choices that the brief left open

- A turning fan mixes a little too, so the harvest is compared with what it would have saved by itself.
- The warm layer is never refilled, but it quickly evens itself out. Its gauge shows its mean temperature.
- There's no chance in the weather, so the same holds always give the same harvest.
- Temperatures are in Celsius, and are shown rounded down. Where a tree's lowest comes twice, its coldest moment is the first.
- A frame that takes over a quarter of a second counts as a quarter of a second, so the night waits out a stall.
- Leaving the window pauses the night, and lets go of the fan.
- The fan is read 20 times a second, and a press that begins and ends between two of those ticks does nothing.
- A reload drops the night in progress, and its report. The best harvests, the springs under way and the sound switch are saved. A tab that was showing a spring comes back to its dusk.
- "Start the spring over" is offered at the second and third dusks. A spring that was started over is a new one, so another tab's night from before doesn't count, even if the new one has been played just the same.
- A dusk follows what other tabs save. If the spring has changed by the time that a night is started or restarted, the page shows the saved dusk instead.
- A night that didn't count has no report and no peaches.
- If the browser can't save, the page says so, and the spring goes on until the tab is reloaded.
- The charts move with the frost point, and are marked there and 2° to each side, where they reach that far.
- A best is saved as a number of peaches, so when the goals change it keeps its number, and its stars follow the new goals.

## The code

- site/src/rules has the air, the fan, the trees, the five orchards, the weather, the spring, the harvest and the advice, with no vars or views.
- site/src/scene paints the canvas.
- site/src/game.stet has the state and the clock, records.stet and springs.stet have what's saved, and the other files there are the panels, the report and the sound.
- test has the scripts that drive the built page in Chromium. To run one alone, use `stet build`, and then `SITE=site/tmp/site test/large_text.py`.

The page uses Stet's look, icons, dialog, tabs, shortcuts, notices and data table. Space is handled by hand, since widgets/shortcuts doesn't hear a key being let go, and so is Escape, to keep it off the list in the pause menu. The choices of what to play and of which night to show are the look's segmented buttons, and not tabs, since neither has a panel of its own. It leaves widgets/toasts, which lie over the page, where a notice has to cover nothing. It leaves widgets/tooltips, since pointing at a tree fills the chart under the maps, which also works by touch.
