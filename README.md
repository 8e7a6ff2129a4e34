# Frost in the Peach Orchard

A one-button game on a 2D canvas. On a still spring night, cold air pools in the hollows of a peach orchard while a thin warm layer lies above the trees. A tall fan turns slowly over them. Hold it still to blow warmth down on the blossoms that need it, and make that warmth last until dawn.

It's written in Stet, whose pages are experimental. It has only been tried in Chromium.

## Playing

Choose one of five nights. Each takes 72 seconds.

- **Hold Space, the button or the orchard itself** to stop the fan and blow hard. Let go, and it turns again. P or Escape pauses, and M silences it.
- **White ground is frost,** and blue blossoms are dying. The glowing sheet at the top of the tower is the warm layer, which goes dark where you've spent it.
- **Don't spend it all early.** Warmth that's brought down is soon lost to the sky, so a long hold before the frost leaves less for when it's needed.

At sunrise the harvest is mapped beside each tree's coldest moment. Point at a tree to see its whole night. Your best harvest from each orchard is kept in the browser.

    stet run --watch    # serves it at http://127.0.0.1:8080, and needs Node 22.15 or later
    stet test           # the page tests need Chromium
    stet prove
    stet release        # writes the site to site/dist

## The rules, and how each is checked

The proofs are about the code in site/src/rules, and cover every call that returns.

| Rule | Proved | Only tested |
|-|-|-|
| Cold air drains downhill. | Draining neither makes nor loses heat, leaves the warm layer alone, and never warms the ground below any contour line, taken as a whole. | That cold does gather in the hollows, and how deep. |
| The fan only mixes warmth that's already there. | At each place, the trees' air gains exactly what the layer above it loses, and is never warmed past that layer. Nothing is mixed outside the draft. No tick of a night adds heat to the air, whatever the player does. | Each cell's bearing from the fan. That no air ever gets warmer than the layer was at dusk. |
| Holding stops the fan, and blows hard. | The heading stays the same in just those ticks when the fan is held. A held fan stirs at least three times as much as a turning one. | That it turns clockwise, and how fast. That keys, mice and fingers hold it and let it go. |
| A tree loses blossoms by how cold it got, and for how long. | Its loss is set by the sum, over every tick, of how far it was below the frost point. Warmer air takes none. A tree that was as cold or colder, for as long or longer, never has more left. | The numbers: frost is below −2 °C, and a blossom dies for each three minutes at one degree below that. That each tree is given the air of its own cell. |
| Lost blossoms never return. | No tick of a night adds a blossom to any tree. | |
| Each survivor yields one peach. | There's a harvest just when the night is over. Each tree's peaches are its living blossoms, and the total is their sum. Its coldest moment is a reading that it had, and it had none lower. | That the maps, the chart and the table show those figures. |

All that the page shows is only tested. Page tests play whole nights, read back the gauges, the maps and the chart, and sample the canvas for frost, blossoms, fruit, the warm layer and the fan's aim. Other tests play each night with a few automatic players, and say nothing of other ways to play. One who aims at the trees that are near freezing earns three stars, and earns none if it starts on them at dusk, while they're still warm. Leaving the fan alone earns none, and so does holding it all night on any of five headings. But starting at dusk isn't always punished: tapping all night without aiming, 0.25 s down and 0.5 s up, earns two stars on every night (2,003 peaches at Home Hollow). Tests check when the fan and the ice are heard, but nobody has listened to the sounds.

## Choices that the brief left open

- A turning fan mixes a little too, so the harvest is compared with what it would have saved by itself.
- The warm layer is never refilled, but it slowly evens itself out. Its gauge shows its mean temperature.
- There's no chance in the weather, so the same holds always give the same harvest.
- Temperatures are in Celsius, and are shown rounded down. Where a tree's lowest comes twice, its coldest moment is the first.
- Leaving the window pauses the night, and lets go of the fan.

## The code

- site/src/rules has the air, the fan, the trees, the five orchards and the harvest, with no vars or views.
- site/src/scene paints the canvas.
- site/src/game.stet has the state and the clock, and the files beside it are the panels, the report and the sound.

The page uses Stet's look, icons, dialog, tabs, shortcuts and data table. Space is handled by hand, since widgets/shortcuts doesn't hear a key being let go, and so is Escape, to keep it off the list in the pause menu. It leaves widgets/tooltips, since pointing at a tree fills the chart under the maps, which also works by touch.
