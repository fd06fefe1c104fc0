# The Cloud Wringer

This is a toy for anyone who enjoys twirling a ribbon. You whirl a river dragon through the sky, loop its body around a cloud, and pull tight to wring out rain. The rain waters three rice terraces, and ripening them all brings a harvest. You can also tie up a cloud to carry it, or dive into the river to make a splash.

It's a web page that draws on a 2D canvas, written in Stet. Stet's pages are experimental, and this one has only been tried in Chromium.

## Wring your first cloud

You need Stet, and Node 22.15 or later. Run this in the project's folder:

    stet run

1. Open http://127.0.0.1:8080 in a wide window, and click the sky right away. The dragon stops flying itself, and its pearl follows your mouse. If it has already caught a cloud, reload and click sooner.
2. Lead the pearl to just below the top cloud in the middle. Circle that clockwise a little more than twice, in about three seconds, keeping just outside it.
3. Pull away to the top left corner, and hold still.

The coils tighten, and the cloud darkens and pours. Five seconds later the middle terrace is green, and its count is near 200 of the 300 drops that ripen it.

To water a terrace that has no cloud over it, circle a cloud once and press C to tie a knot. Carry the cloud until the mark on the bank is on that terrace, press C again, and pull away.

## What is proved, and what is only tested

These five rules are proved, whoever leads the dragon and whether or not it's tied.

**Cloud, rain and river always total 2,000 drops.** None of the three ever goes below zero.

**A puff is caught only if the body winds around it.** There's one loop wherever the body crosses itself, and no other. A puff that any loop winds around is caught once, by the tightest. Such a loop passes the puff on all four sides, and its turns are counted rightly, unless the puff is right under the body. That last case is only tested, against a second method.

**Rain falls only when a loop is too small for the vapor inside.** Each drop needs a fixed area, however many coils there are, and a loop's room is the number of drops that its area holds, rounded up. Each new raindrop begins inside a loop that had more drops than room, and the clouds lose no more than that rain. When the loops squeeze, it does rain if any that has caught a puff is too small. A squeeze takes only vapor that's in its loop and doesn't fit. Measuring the area is only tested, and can be off by a few drops.

**Double coils squeeze harder.** A catch has as many coils as the most turns that any one loop makes around one of its puffs. From the same loop and vapor, two coils wring out twice as much in a squeeze as one, and more coils wring out more, up to all that doesn't fit. Several coils also aim for a circle that's at least a quarter narrower. It's only tested that pulling does draw a loop in, that a double coil ends up tighter, and that circling twice gets more rain.

**A terrace grows only by rain that lands on it.** It gains exactly the drops that reach the river between its edges or on one, until it's ripe at 300, and no drop counts for two. No count falls until there has been a harvest, which is counted once, when the third terrace ripens. Terraces never overlap or leave the window. Finding where each drop landed is only tested.

A little is proved about the knot and the spray too.

- There's a knot only while the body holds cloud. Asking for one ties it if there's a catch that isn't found too wide, and asking again unties it. Neither moves the dragon or any water, or changes a count.
- Spray begins only on the surface, beside a place where the body goes through it, and never while the dragon counts as idle. A drip begins only on a joint that was under water less than three seconds before. Their droplets and ripples never number more than 320. The compiler checks that their code can't change the dragon, so it moves the same wet or dry.

The proofs are about the game's state, and say nothing of a frame that crashes. They take each puff, and each of the body's 150 joints, to be where its middle is. They hold to within rounding, and up to about seven ordinary windows' widths away.

**Everything else is only tested.** That includes the rules below unless they say otherwise, how things move, and that the page shows the game's state. The tests play hundreds of circles, tangles, carries and dives in windows of many shapes, and read back the page's words and pixels. The legs, the tail and the mountains were checked by eye, and the smoothness of a thrash was measured by hand. High contrast and a reset of the graphics were tried only in Chromium's emulation. A script listens for the splash, but no person has listened to the sound.

## The rest of the rules

Pixels here are those of a window of 1280 by 800, and shrink with the picture, except in a press.

### The controls

- The dragon flies itself at first. It does only what you can, which includes carrying clouds, and its rain counts. If your device asks for less motion, it waits for you instead.
- A press on the sky, or a fresh press of an arrow, takes the pearl and ends any pause. An arrow that's still held does neither.
- You lead the pearl with a mouse, a finger or the arrow keys. If you hold it still, the dragon hovers and its loops stay as they are.
- The buttons at the top hand the pearl back to the dragon (D), pause (P), turn the sound on (S) and show the help (?).
- A click or a tap on the pearl, or the C key, ties or unties the knot. A drag, a key's repeat and a press that takes the pearl or ends a pause do neither. A press is a drag once it strays by 12 pixels, or by 40 for a quick click of a mouse that's still moving.
- A pause holds everything where it is, spray included, and nothing ties or unties during it.

### Wringing

- The loops squeeze about 12 times a second. Going around twice makes a downpour, with lightning, but a turn each way squeezes as a single coil.
- Circling twice needn't always beat circling once, since the dragon keeps its length. A circle that's too wide runs off the end of the tail, and one that's too small catches only part of the cloud. Laps as slow as six seconds can leave a single coil.
- The strain lingers for a moment after the pearl stops, so a quick circle can start rain with no pull away.
- A loop around two clouds stays smooth and rounded as you pull, and sweeps them together before the rain starts. A sharp turn that you draw yourself stays until it's pulled out, and a head that cuts across the loop makes two.
- "There's little to wring in this loop" may show while the last drops fall.
- Rain that lands makes ripples, and with every 70 drops a carp leaps beside the shower, unless the rain leaves no open water. Lotuses open as the river rises, and all eight bring a rainbow. Mist rises from the river, and mends the clouds.

### Terraces

- Three terraces stand on the far bank, at first at a quarter, a half and three quarters of the width. Each is as wide as an eighth of the window's longer side, or a fifth of its width if that's less. They stay at the water's edge as the river rises, so neither it nor the counts ever hide them.
- A terrace grows from bare earth through green to gold. The drops that water it still join the river.
- Lanterns rise at a harvest. After five seconds of play, three bare terraces replace the ripe ones in new places, of which there are six sets.

### Carrying

- Pulling doesn't tighten tied loops. They keep their puffs and their coils, and their room to within a tenth. Once they're untied, a pull wrings the cloud where it now is, and freed puffs drift home.
- The load hangs below the pearl from a gold knot, and the body slips through that until the neck is short. The dragon tows it at any speed, and it swings with its weight. It can reach any terrace, and its cloud stays in the window and above the river, however many loops there are.
- A mark on the bank shows where the rain would land. Loops that are side by side have one each.
- A load is too wide if two of its puffs are further apart than the window is wide, or than the river is below the window's top, less about 18 pixels. That comes to about 665 pixels, or 320 on a phone that's on its side. Such a load won't tie, or comes undone, and the advice says why for five seconds. It also says so in place of offering a knot that wouldn't tie.
- The knot also comes undone when you hand the pearl to the dragon.
- A towed loop catches the puffs that it sweeps up, and rains as it travels if it's then too small. It pushes aside any that are partly out of the window or in the river, or that would make the load too wide.
- A carry is gentle while the pearl goes at less than 400 pixels a second, which comes to 225 on a phone of 390 by 844 and 165 on one of 320 by 568. A loop that's nearly full then nudges other puffs aside, mist included, so a cloud that fits arrives dry. A loop that was already too small gives by about a fifteenth, and loses only what still doesn't fit. So it loses more than 30 drops only if it was tied with more than that too many.
- A hard swing outruns the nudge, and a loop that was pulled tight sweeps up all that it meets. That's one which is quite full when it's tied, and has either a second coil or a head that's been drawn about 200 pixels away.
- A load that's lowered to the river is dragged by the water, settles on it and eases aside, away from a near edge of the window. It goes two or three times as fast as a slowly sinking pearl, and the head waits for it. In a narrow window, it can then hold the head a little off the pearl.

### Diving

- The river buoys the dragon up, and tints all of it that's below the surface but the pearl.
- Where the body plunges in or bursts out, tied or not, it throws up spray, and a soft splash plays if the sound is on. The spray is higher and thicker the faster the body goes, and a thin tail or a glancing blow throws less. Below about 180 pixels a second there are only ripples. It's the body's speed that counts, so a whipping tail splashes, even out of sight, however slowly the pearl moves.
- A stretch that comes out sheds drips, fewer and fewer, and is dry after two and a half seconds of play.
- Spray and drips fall as rain does, in the same wind, and each makes a small ripple. They're still counted as the river's, so they change no count, water no terrace and bring no carp.
- The splashing dies away after the pearl was last moved or a knot was tied, and within a second and a half the dragon is idle. A hand's tremble isn't a move. An idle dragon throws no spray, however its tail sways or the river rises, and what sways out of the water doesn't drip until it flies on.
- A long thrash makes thinner spray, so that there's about as much to draw as in a downpour. The oldest ripples and droplets give way to the head, so each plunge of 500 pixels a second or more still throws at least 15 droplets.

### The page

- A resize moves no drop between cloud, rain and river, and keeps each terrace's count and its share of the way across. That much is proved. It also keeps a knot whose load still fits, and throws no spray, though that last is tested only for an idle dragon.
- The title, the counts, their labels, the harvests and the advice can be read whatever is behind them. The pearl still follows you there, and wears a ring so that you can find it.
- In high contrast those words and the buttons keep their own colors, as the picture does, while the help and the tooltips take the theme's.
- On a finer screen the picture sharpens within a second, up to about four million pixels. If the browser resets its graphics, the picture comes back by itself, paused or not.
- Nothing is saved, so a reload starts afresh.

## Known limits

- **The dragon that flies itself can stick at the top of a short window,** until you take the pearl. To try it, open the page at 844 by 340 and leave it. The pearl stays pressed against the top edge with a dark cloud in the coil, and no count changes. The page did that once in nearly three hours of play. The carrying has changed since, and 400 simulated games of five minutes didn't repeat it.
- **A resize can throw spray while the dragon flies itself with a knot tied.** Open the page at 390 by 844, turn the sound on, and after 4.5 seconds of play turn it to 844 by 390. Some 50 droplets rise, and a splash plays.
- **With large fonts in a short window, some words lie over each other.** Set the browser's font size to 24, which is Chromium's "Very large", and open the page at 640 by 360. "0 harvests" is printed under "2,000 Drops", and the advice runs into the middle terrace's count.

## The code

    stet run --watch    # serves the page, and reloads it as you edit
    stet test           # runs the tests, some of which need Chromium; --scripts adds those in test/
    stet prove          # proves the claims
    stet release        # writes the site to site/dist

The code is all in site/src.

| Where | What's there |
|-|-|
| rules/ | Crossings, loops, grips, water and terraces, with their claims |
| motion/ | The dragon, the weather and who leads the pearl, as plain values. Start at world.stet, whose claims tie the rules together. Carrying starts at knot.stet, and diving at spray.stet |
| paint/ | The drawing, which starts at scene.stet |
| play.stet, sound.stet | The page's state, its frames and its sound |
| app.stet, ledger.stet, tallies.stet, help.stet | The views |

A file's tests are beside it, and those that play on the page from end to end are in wringing.tests, carrying.tests and diving.tests. A test of the motion leads the dragon with the `Player` in motion/player.tests. A test of the page leads it with page.tests, and reads the picture with paint/pixels.tests. The scripts in test/ check the words' contrast, the splash's sound and a reset of the graphics, and share test/support.

The page uses Stet's look, icons, dialog, tooltips and shortcuts. It leaves out toasts, since the advice is one line that's always there and not a run of notices. The arrow keys don't go through shortcuts, which reports a press but not how long a key is held.
