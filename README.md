# The Cloud Wringer

A toy for anyone who enjoys twirling a ribbon. Whirl a river dragon through the sky, loop its body around a cloud, and pull tight to wring out rain. It's a web page that draws on a 2D canvas, written in Stet. Stet's pages are experimental, and this one has only been tried in Chromium.

    stet run --watch    # serves it at http://127.0.0.1:8080, and needs Node 22.15 or later
    stet test           # runs the tests, some of which need Chromium
    stet prove          # proves the claims
    stet release        # writes the site to site/dist

## How to play

The dragon flies itself until you press the sky. Then lead its pearl with a mouse, a finger or the arrow keys. Circle a cloud until the body crosses itself, and pull away. Go around twice for a downpour, with lightning.

As the river rises its lotuses open, and all eight bring a rainbow. Meanwhile mist rises from it, and mends the clouds.

The buttons at the top hand the pearl back to the dragon (D), pause (P), turn the sound on (S) and show the help (?). If your device asks for less motion, the dragon hovers and waits for you. Nothing is saved, so a reload starts afresh.

## The rules that it keeps

**Cloud, rain and river always total 2,000 drops.**
- Proved: this holds after every change to the water, and none of the three goes below zero.
- Only tested: that the page shows those numbers, and draws the river at that height.

**A puff is caught only if the body winds around it.** A puff counts as being where its middle is.
- Proved: each loop is a stretch of the body between the two strands of a crossing that was found. A puff is caught only by a loop whose winding number around it isn't zero, and such a loop passes it on all four sides.
- Only tested: that the crossings and the winding numbers are the right ones, and that every puff in a loop does get caught. Winding is compared with a second method, on generated tangles.

**Rain falls only when a loop is too small for the vapor inside.** Each drop needs a fixed area, however many coils there are.
- Proved: a squeeze makes rain if the loop has more drops than room, and otherwise doesn't. It never wrings out vapor that fits, or takes from a puff outside the loop. The count of raindrops never grows while nothing is caught.
- Only tested: the area that gives a loop its room, which is measured in thin strips and so is approximate.

**Double coils squeeze harder.**
- Proved: from the same loop and vapor, two coils wring out twice as much in a squeeze as one, and more coils wring out more, up to all that doesn't fit.
- Only tested: the counting of coils, and that circling a cloud twice gets more rain from it than circling once.

The motion, the pilot, the advice and the controls are only tested. Page tests read pixels of the pearl, the clouds, the rain, the river and a lotus, and the rest of the drawing was checked by eye. The sound runs in the tests, but nobody has listened to it.

## The code

It's all in site/src.

| | |
|-|-|
| rules/ | Loops, grips and water, with most of the claims |
| motion/ | The dragon, the weather and who leads the pearl, as plain values. Start at world.stet |
| paint/ | The drawing. Start at scene.stet |
| play.stet, sound.stet | The page's state, its frames and its sound |
| app.stet, ledger.stet, help.stet | The views |

The page uses Stet's look, icons, dialog, tooltips and shortcuts. It leaves out toasts, since the advice is one line that's always there and not a run of notices. The arrow keys don't go through shortcuts, which reports a press but not how long a key is held.
