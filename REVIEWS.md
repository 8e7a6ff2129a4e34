# Reviews

## 2027-01-09, at 5078567

One bug, in the layout on a phone. No wrong harvest, lost save or panic was found.

### The bug

**On an upright phone with a touch screen, the goals hide part of the dusk, and can hide the spring altogether.**

- **Input:** a first visit with a touch screen, at 360×640 or 360×740. In a test, that's `open_blank_tab()`, `add_touch_screen()`, `resize(360, 640)` and `visit("/")`.
- **Right answer:** at 360×640, all five orchards, "One night" and "Whole spring" are in view, and at 360×740 the whole dusk is. dusk.tests asks for that at those sizes, and without a touch screen it's so. TICKET.md says why it matters: with the choice out of sight, "a player may never find the spring". The spring's ticket has each dusk give its frost point and the blossoms left.
- **What it did:** at 360×640, Black Frost, "One night" and "Whole spring" are wholly behind the goals, and the list looks complete with four orchards. The same goes at 375×553. At 360×740 the forecast is hidden, and so is "Frost point −3°. 2,400 blossoms left." and its like at each dusk of a spring. Scrolling the panel reaches all of them.

### For the owner to decide

- **Should a frost's start and end cut a message short?** TICKET.md asks for two seconds with no such exception, and README.md has it as an open question. Its counts are right: with no holds, 3 messages are cut short on the five single nights and 38 in the five springs, up to 7 in one night. In Dry Creek's spring, never holding, Full Bloom has a frost warning from 22.9 s to 22.95 s. A beginner who holds on the named compass point meets it too, 14 times on the single nights and 42 in the springs.
- **Should a warning stay once the way that it names is clear?** With no holds, a spring's warning can name a way where no living tree is freezing for up to 1.4 s, while trees freeze elsewhere. The ticket's two seconds ask for this.
- **Should a phone held sideways show a spring's night at dusk?** At 844×390, the night's name, its frost point and the blossoms left need a scroll. With a touch screen, just one orchard is in view.

### What was tried

This was on the built page in Chromium, or in tests that weren't committed. Touch was emulated, and no screen reader was tried.

- **The proved rules, on the page:** a spring at Dry Creek with random touches and a reload at each sunrise. Every tree's peaches and lowest temperatures matched those worked out apart from its three charts. After each hold and each gap, the blossoms and the warm layer hadn't risen, and the turning fan's advice warned just when a tree was freezing.
- **Saved work:** killing the browser after a first sunrise, after a third, and after starting over. One tab ending a spring while another asked to start it over, and one starting it over while another was paused. A whole spring with storage blocked.
- **Controls:** Space after a click on the orchard or a restart, Enter kept down on Pause, Caps Lock, two mouse buttons, pausing in a hold, and a double click on "Next night".
- **Layout:** fifteen sizes with a touch screen, at dusk, at night, in a pause and at sunrise. The table and a tapped tree's chart on a phone.
- **The balance, beyond README.md's players:** 140 blind rhythms on each night and in each spring. None earned three stars, and the best was 87 peaches behind the aimer.
