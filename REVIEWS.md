# Reviews

## 2027-01-09, at 5078567

One bug, in the layout on a phone. No wrong harvest, lost save or panic was found.

### The bug

**On an upright phone with a touch screen, the goals hide part of the dusk, and can hide the spring altogether.**

- **Input:** a first visit with a touch screen, at 360×640 or 360×740. In a test, that's `open_blank_tab()`, `add_touch_screen()`, `resize(360, 640)` and `visit("/")`.
- **Right answer:** at 360×640, all five orchards, "One night" and "Whole spring" are in view, and at 360×740 the whole dusk is. dusk.tests asks for that at those sizes, and without a touch screen it's so. TICKET.md says why it matters: with the choice out of sight, "a player may never find the spring". The spring's ticket has each dusk give its frost point and the blossoms left.
- **What it did:** at 360×640, Black Frost, "One night" and "Whole spring" are wholly behind the goals, and the list looks complete with four orchards. The same goes at 375×553. At 360×740 the forecast is hidden, and so is "Frost point −3°. 2,400 blossoms left." and its like at each dusk of a spring. Scrolling the panel reaches all of them.

### For the owner to decide

- **Should a frost's start and end cut a message short?** TICKET.md asks for two seconds with no such exception, and README.md has it as an open question. Its counts are right: with no holds, 3 messages are cut short on the five single nights and 38 in the five springs, up to 7 in one night. In Dry Creek's spring, never holding, Full Bloom has a frost warning from 22.9 s to 22.95 s. A beginner who holds on the named compass point meets it too, 14 times on the single nights and 42 in the springs.
- **Should a warning stay once the way that it names is clear?** With no holds, a spring's warning can name a way where no living tree is freezing for up to 1.4 s, while trees freeze elsewhere. The ticket's two seconds ask for this.
- **Should a phone held sideways show a spring's night at dusk?** At 844×390, the night's name, its frost point and the blossoms left need a scroll. With a touch screen, just one orchard is in view.

### What was tried

This was on the built page in Chromium, or in tests that weren't committed. Touch was emulated, and no screen reader was tried.

- **The proved rules, on the page:** a spring at Dry Creek with random touches and a reload at each sunrise. Every tree's peaches and lowest temperatures matched those worked out apart from its three charts. After each hold and each gap, the blossoms and the warm layer hadn't risen, and the turning fan's advice warned just when a tree was freezing.
- **Saved work:** killing the browser after a first sunrise, after a third, and after starting over. One tab ending a spring while another asked to start it over, and one starting it over while another was paused. A whole spring with storage blocked.
- **Controls:** Space after a click on the orchard or a restart, Enter kept down on Pause, Caps Lock, two mouse buttons, pausing in a hold, and a double click on "Next night".
- **Layout:** fifteen sizes with a touch screen, at dusk, at night, in a pause and at sunrise. The table and a tapped tree's chart on a phone.
- **The balance, beyond README.md's players:** 140 blind rhythms on each night and in each spring. None earned three stars, and the best was 87 peaches behind the aimer.

## 2027-01-09, a second review, at 55f5393

Three bugs, all in what's shown, and none with the browser's usual settings and working graphics. No wrong harvest, lost save or panic was found. The code is as the first review saw it, so its bug and its questions stand.

### The bugs

**1. With larger text, the buttons cover the advice.**

- **Input:** set the browser's font size to Large (20 px), in a window of 1280×720. Start one night at Home Hollow, and wait 25 s. Or use Very large (24 px) at 1366×650.
- **Right answer:** "Frost in the southeast! Hold as the fan comes round to it." can be read, as it can at 16 px. README.md says that the advice names the way to aim, and TICKET.md that a beginner aims by it.
- **What it did:** "Hold to blow", Pause and Sound lie over the message, while six trees freeze. At 20 px only the tops of a few letters show, and at 24 px only "to it." Scrolling the panel reaches it, but the night runs meanwhile, and at 24 px that takes the clock and the count of blossoms out of view.

**2. After the browser's graphics are reset, the trees and the land vanish.**

- **Input:** run Chromium with the GPU drawing its canvases, and restart its GPU process, as a driver's reset does. Here that was `--enable-gpu --ignore-gpu-blocklist --enable-gpu-rasterization --use-gl=angle --use-angle=swiftshader --enable-unsafe-swiftshader`, and then DevTools' `Browser.crashGpuProcess`. Do it at Home Hollow's dusk, or in a pause 3 s into its night. The canvas gets `contextlost`, and then `contextrestored`.
- **Right answer:** the orchard is drawn as before, since the browser has given the canvas back. The gauge says 2,400 blossoms, and the canvas should show the living ones.
- **What it did:** at dusk there's no sky, land or tree, and the fan's draft smears into an orange disc. Once the night runs, the fan turns over an empty ring of fence, also after "Start this night over". No tree was there at 8 s, and all were back by 25 s. The grass and its contours stayed missing through sunrise and "Try again", until another orchard was chosen. The harvest was right.

**3. In a light high-contrast theme, what's chosen can't be read.**

- **Input:** a first visit with `forced-colors: active` and `prefers-color-scheme: light`, which is how a browser takes a light contrast theme in Windows.
- **Right answer:** "Home Hollow", "One night" and the sound switch can be read, as the choices beside them can, and as they can in a dark contrast theme.
- **What it did:** all three are near-white on near-white, and look blank. So do "Whole spring" once it's chosen, and the forecast's line. In a dark contrast theme too, the gauges have no bars or goal marks, and the key to the blossoms' colors has no colors.

### For the owner to decide

- **Should the notice that nothing could be saved cover a phone's buttons?** At 360×740 with storage full, it hides "Next night", then "Start the night", and then "Hold to blow", Pause and Sound, until it's dismissed. Taps still reach the first two through it.

### What was tried

This was on the built page in headless Chromium. Touch, font sizes, contrast themes and a slow processor were emulated, and the GPU was a software one.

- **The proved rules, on the page:** all five single nights with random holds, down to one tick long, and about ten pauses each, in which the window might be turned. The three gauges after each tick, and every tree's peaches and coldest moment, matched a Python copy of the rules.
- **Saved work:** storage that fills up in the middle of a spring, and that's freed again. Enter kept down on "Start the spring over", and whether a double tap there could land on "Start over", at twelve sizes. Leaving the page in a hold, and coming back by Back.
- **Controls and the report:** going from dusk to sunrise, the next dusk and the pause menu by keys, and Escape pressed again and again. Changing the night under a sorted table, and reading all 60 rows.
- **Sound, by its measured level:** turning, held, muted, paused and after Back. Nobody listened.
- **Layout:** at 16 px, the advice was clear of the buttons at 124 sizes of window, with and without touch. At 320×256, which is a zoom of 400%, it's covered as in bug 1.
- **Time and memory:** with the processor six times slower, the night kept its pace, and choosing a spring at its third dusk took 2.8 s. Over 100 changes of orchard and four nights, the page's heap stayed under 10 MB.
