# Frost in the Peach Orchard

This is a one-button game about saving a peach harvest from a spring frost. On a still night, cold air pools in an orchard's hollows while a thin warm layer lies above the trees. A tall fan turns slowly over them. You hold it still to blow that warmth down on the blossoms that need it, and you have to make the warmth last until dawn.

It's a web page with a 2D canvas, written in Stet, whose pages are experimental. It has only been tried in Chromium.

## Play a first night

With Stet and Node 22.15 or later, run this and open http://127.0.0.1:8080.

    stet run --watch

1. Leave "Home Hollow" and "One night" chosen, and press "Start the night".
2. Touch nothing for the 72 seconds that a night takes, and watch the hollow in the southeast. White ground is frost, and blue blossoms are dying. The glowing sheet at the top of the tower is the warm layer.
3. The sunrise says "1,614 peaches" and "286 more would earn the next star." There's no chance in the weather, so the same holds always give the same harvest.
4. Press "Try again". This time, when the advice says "Frost in the southeast!", hold Space as the fan comes round to that side, and let go when it tells you to.

Aim at the frost, since all the trees share one warm layer, and what's wasted on high ground is lost to the hollows. Don't spend it early either, since warmth that's brought down is soon lost to the sky.

## The rules

### A night

- You choose one of five orchards, and "One night" or "Whole spring". There's a goal for each of three stars. The goals are shown at dusk, and marked on the blossom gauge at night.
- Holding Space, the button or the orchard itself stops the fan and makes it blow hard. When you let go, it turns clockwise again, and mixes only a little. P or Escape pauses, and M silences the game. Leaving the window pauses it too, and lets go of the fan.
- A night passes in ticks, 20 to a second, and a press that begins and ends between two ticks does nothing. A frame counts as a quarter of a second at most, so the night waits out a stall.
- The ground is divided into cells, each with its own air among the trees and its own patch of the warm layer. Cold air drains downhill, and the fan only mixes warmth that's already there.
- The warm layer dims where you draw on it and soon evens out, but it's never refilled. Its gauge shows its mean temperature.
- A tree loses a blossom for each three minutes at one degree below the frost point, and faster in deeper cold. A single night's frost point is −2°, and all that shows, sounds or warns of frost follows the night's own. Lost blossoms never return, and each survivor yields one peach.
- At sunrise, the harvest is compared with what the fan would have saved by itself. It's mapped beside each tree's coldest moment, which is the first if its lowest comes twice. Point at a tree, or tap it, to see a chart of its night.
- Temperatures are in Celsius, and are shown rounded down. The charts move with the frost point, and are marked there and 2° to each side, where they reach that far.

### The advice

- The advice names the way to aim, and N, E, S and W are marked around the orchard. Its color, and what a screen reader hears, go with the message that's up.
- While the fan turns, each message stays for at least two seconds, which a pause doesn't use up. It then gives way as soon as another fits, and any that fitted in between are skipped. Each night starts afresh, also when it's started over.
- A hold's advice doesn't wait. Letting go brings the message that fits at once, with two seconds of its own.
- Nor does the start or the end of a frost wait, or the loss of the last blossom. So a tree that hovers at the frost point can bring a brief message. A warning that only changes its direction does wait.

### A whole spring

A spring is three nights on one orchard's land. Each dusk brings fresh air and a fresh warm layer, and the fan starts at north.

| Night | Frost point | Warm layer | The trees have |
|-|-|-|-|
| Pink Bud | −3° | 4° | tight buds |
| Full Bloom | −2° | 6° | open blossoms |
| Petal Fall | −1° | 5° | pale blossoms among first leaves |

- Each tree begins a night exactly as the last sunrise left it, with any harm that hasn't yet killed a whole blossom.
- The first two sunrises report the blossoms left and those lost that night. They bring no peaches and record no best.
- The third brings the harvest, and ends the spring. Its report shows the cold of whichever night you pick, and "Had you never held" means never in this spring.
- A finished night counts once, and only "Start the spring over" undoes it. That's offered at the second and third dusks, asks first, and drops no best.

### Saving, reloads and other tabs

- The browser keeps the sound switch, each orchard's best night and best spring, and at most one spring under way for each orchard. A spring is saved at each sunrise.
- A best is a number of peaches, which the list shows on every screen. If the goals change, it keeps its number, and its stars follow the new goals.
- Reloading, leaving or restarting an unfinished night drops only that night. A reload also drops a report, and a tab that was showing a spring comes back to its dusk.
- A dusk follows what other tabs save. If the spring has changed by the time that a night is started or restarted, the page shows the saved dusk instead.
- A night counts only if the saved spring is still as it was at that night's dusk. A spring that was started over is a new one, even if it's been played just the same. A night that didn't count has no report and no peaches. The page says so, and offers the spring as it's saved.
- A saved spring that can't be read is dropped, and costs no best.
- If the browser can't save, the spring goes on until the tab is reloaded, and a notice says that nothing was saved. It has its own strip above the orchard, and stays until it's dismissed. One that comes in a pause is in the pause menu until the night goes on.

### What stays in view

- Every dusk shows the chosen orchard, both ways to play, the goals, the buttons, and a spring's night, frost point and blossoms left. That holds at 360×740, 360×640, 375×553 and 844×390, with a touch screen or without. All five orchards fit at 360×640, and the whole dusk at 360×740.
- Where the list of orchards doesn't fit, it scrolls, and opens at the chosen one. It then has a scroll bar, and an arrow at each end that has more beyond it.
- On a short screen, the opening words say only how to hold the fan, and a spring's night takes their place. A dusk that's 560 px high or less has no forecast.
- Nothing covers a night's advice or buttons. With the browser's font size at up to 24 px, the text is as large as was asked, and the clock and the gauges' numbers are in view too. The key to the colors and the forecast give way first.
- That needs a window that's 500 px high, or 320 px if it's at least 568 px wide. In a lower one, the clock and the gauges may need a scroll. The advice and the buttons stay down to 320×256, which is a zoom of 400%.
- Both maps and the chart fit a window of 1366×650. On a phone, a tap leaves the whole chart in view, and the table's four columns fit in 360 px.
- After the browser's graphics are reset, the orchard and the land under the maps are drawn as before, as soon as it gives the canvases back, even in a pause.
- In a high-contrast theme, light or dark, what's chosen and the gauges' bars have the theme's highlight, and the report has its background. The line for "Had you never held" is dashed. The orchard, the maps and the key to the blossoms keep their own colors.

### The balance

Aiming at the frost beats tapping or leaning on the button, on every night and in every spring. These players say what that means. In a spring, each does the same on every night.

| Player | What it does | What it must earn |
|-|-|-|
| The aimer | It worries about trees that are now below −1.4°, −1.6° or −1.8°, moved with the frost point, and holds for at least half a second. | It earns three stars, and none if it starts at dusk on warm trees. At −1.6°, it beats every tapper and leaner by at least 75 peaches. |
| Twelve tappers | From 0, 25 or 40 s, they repeat 0.25 s down and 0.5 s up, 0.5 and 0.5, 1 and 1, or 2 and 1. | They earn two stars at most. |
| Sixteen leaners | They hold until dawn on one of the eight compass points, once the fan is there after 0 s or 25 s. | They earn one star at most. |
| The beginner | It does as the advice says, holding on the named point or at the edge of its eighth of the circle, but lets go 0.4 s late. | It earns at least one star, and two at Home Hollow. |
| The idler | It never holds. | It earns no star. |

## How it's checked

    stet prove
    stet test           # The page's tests need Chromium.
    stet test --scripts # This also runs the scripts in test/, which need Python 3.10 or later.

### What's proved

These hold whatever the player does, on a single night and on each night of a spring.

- **Cold drains downhill in every tick.** Draining neither makes nor loses heat, leaves the warm layer alone, and never warms the ground below any height, taken as a whole. Some cold does move if any cell is no warmer than a lower neighbor, and at least 0.0001° colder than the layer over it.
- **The fan only mixes.** It changes only the cells in its draft, where the trees' air gains exactly what the layer loses, and is never warmed past it. No tick adds heat to the air or to the layer as a whole, and no air gets warmer than the warmest at dusk.
- **The fan stops just when it's held,** and otherwise turns by a fixed step. A held fan stirs at least three times as much as a turning one.
- **Cold alone sets a tree's loss.** A tree takes one reading from its own cell at dusk and in each tick, and none is ever rewritten. Each adds as much harm as it's below the frost point, and the total, with any from earlier nights, sets the loss. Of two trees on one night, one that began with at least as much harm, and was never the warmer, never has more left.
- **No tree gains a blossom,** in a tick or between nights. A spring begins with no harm, and its first two sunrises save the night's holds and each tree's exact harm. The next dusk has just that harm, in the next night's weather, and the third sunrise ends the spring.
- **A night counts just when its spring is as it was at dusk,** and never twice. One that doesn't count changes no spring, and none touches another orchard's. Only starting a spring over, which needs the player's consent, or ending it drops a finished night, unless it can't be read.
- **There's a harvest just when a single night, or a spring's third, is over.** Each tree's peaches are its living blossoms, the total is their sum, and its coldest moment is the first of that night's lowest readings.
- **Recording a harvest keeps the greater** of it and the best that it's filed under, and changes no other best.
- **The advice never hides a frost,** however long a message has been up. While the fan turns, it warns just when a living tree is freezing. A hold gets no such warning, but is never called needless while such a tree is in the draft. It says that all is lost just when it is.
- **A message stays up, and gives way, as the rules above say,** with its two seconds counted as 40 ticks. Each is the one that fitted when it came up, and during a hold it's always the one that fits.

### What's only tested

- **The numbers and the land.** Tests check the land's shape, each cell's place, neighbors and bearing, the weather, and the draft's width and strength. They check how fast the air cools and drains, the layer evens out, the fan turns and blossoms die. They also check that at dusk the layer is the warmest air, and no tree is freezing.
- **The rest of the advice.** Tests check the way that it names, and when it says that frost is close or to one side, that warm air is coming down, or that the layer is spent. They check that it's updated after every tick, waits out a pause, and starts afresh at dusk.
- **The comparisons.** Tests check what the fan would have saved by itself, and that replaying a spring's holds gives its earlier nights.
- **The page.** Its use of the rules and all that it shows are only tested, as are the controls, the night's pace, when a sound plays, and what stays in view. The canvas is read bud by bud, except for buds that the mast or a living one hides. The letters on the compass marks aren't read back.
- **Saving.** Tests check when the page saves and what it reads back, that it heeds other tabs, files a best night and a best spring apart, and records no best for a night that didn't count. They check that a spare copy of the bests outlasts a crash, and that the better of the two copies counts.
- **The balance.** Every player above plays every night and every spring. That settles how each fares, but says nothing of other ways to play.
- **Panics.** Overflows and indexes are checked at run time, and tested on whole nights and springs of generated play.

### What was only tried by hand

- A spring outlasted a crash, when Chromium was killed a second after each sunrise.
- The arrows on a list that scrolls were only looked at.
- Larger text was only looked at in the sunrise's panel, in the notice, and in windows between the fifteen that are tested.
- A reset of the graphics was timed at under a second. One while the night runs, and choosing an orchard during one, were also only tried.
- In a high-contrast theme, the advice's outline and the notice were only looked at. So were the usual colors, apart from two that are tested.

Touch, font sizes and themes were emulated, and the GPU was one in software. No real phone, graphics driver, Windows theme or screen reader has been tried, and nobody has listened to the sounds.

## The code

- site/src/rules has the rules and their claims, with no vars or views, and site/src/scene paints the canvas.
- site/src/game.stet has the state and the clock, and records.stet and springs.stet have what's saved. The other files there are the panels, the report and the sound.
- site/styles has a style sheet for each screen. Its layouts.css lists the layouts, and what gives way in each.
- test has scripts that drive the built page in Chromium, since a page test can't set a font size or a contrast theme, or reset the graphics. To run one alone, use `stet build`, and then `SITE=site/tmp/site test/large_text.py`.
- `stet release` writes the site to site/dist.

The page uses Stet's look, icons, dialog, tabs, shortcuts, notices and data table. It handles Space by hand, since widgets/shortcuts doesn't hear a key being let go, and Escape too, to keep it off the pause menu's list. The choices of what to play and which night to show are segmented buttons and not tabs, since neither has a panel of its own. It leaves widgets/toasts, which would cover part of the page. It leaves widgets/tooltips, since pointing at a tree fills the chart, which also works by touch.
