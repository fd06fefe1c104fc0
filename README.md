# The Cloud Wringer

A toy for anyone who enjoys twirling a ribbon. Whirl a river dragon through the sky, loop its body around a cloud, and pull tight to wring out rain. Tie a knot to carry the cloud, and water the rice terraces. Or dive into the river, and make a splash. It's a web page that draws on a 2D canvas, written in Stet. Stet's pages are experimental, and this one has only been tried in Chromium.

    stet run --watch    # serves it at http://127.0.0.1:8080, and needs Node 22.15 or later
    stet test           # runs the tests, some of which need Chromium; --scripts adds those in test/
    stet prove          # proves the claims
    stet release        # writes the site to site/dist

## How to play

The dragon flies itself until you press the sky. Then lead its pearl with a mouse, a finger or the arrow keys. Circle a cloud until the body crosses itself, and pull away. Go around twice for a downpour, with lightning. If you hold the pearl still, the dragon hovers and its loops stay as they are.

- A loop around two clouds stays smooth and rounded as you pull. It sweeps them together, so that they touch by the time that rain starts.
- A turn each way squeezes as a single coil.
- Circling twice needn't always beat circling once, since the dragon keeps its length. A circle that's too wide runs off the end of the tail, and one that's too small catches only part of the cloud. Laps that are too slow, such as six seconds each, can leave a single coil.
- The strain lingers for a moment after the pearl stops. After a quick circle, that's enough to start rain with no pull away.
- "There's little to wring in this loop" may show while the last drops fall.

Rain that lands makes ripples, and with every 70 drops a carp leaps beside the shower, unless the rain leaves no open water. As the river rises its lotuses open, and all eight bring a rainbow. Meanwhile mist rises from it, and mends the clouds.

### Carrying

While the body holds cloud, click or tap the pearl, or press C, to tie a knot. Do it again to untie it. A drag, a key's repeat, and a press that takes the pearl or ends a pause do neither, and nothing ties or unties during a pause. A press is a drag once it strays by 12 pixels, or by 40 for a quick click of a mouse that's still moving.

- While it's tied, pulling doesn't tighten the loops that hold cloud. They keep their coils, and their room to within a tenth. The dragon tows them at any speed, and they swing with their weight. They can reach any terrace, and the cloud stays in the window and above the river, however many loops there are.
- A load is too wide if two of its puffs are further apart than the window is wide, or than the river is below the window's top, less a margin of about 18 pixels in a window of 1280 by 800. That comes to about 665 pixels there, and 320 on a phone that's on its side. Then the knot won't tie, or comes undone, as it may when a phone is turned, and the advice says why for five seconds. It says so too in place of offering a knot that wouldn't tie.
- The load hangs below the pearl, from a gold knot. The body slips through that until the neck is short. A mark on the bank shows where the rain would land, and loops that are side by side have one each.
- A load that's lowered to the river settles on it and eases aside, away from a near edge of the window. It goes two or three times as fast as a slowly sinking pearl, and the head waits for it. In a narrow window, it can then hold the head a little off the pearl.
- Puffs that a towed loop sweeps up are caught too, but it pushes aside any that are partly out of the window or in the river, or that would make the load too wide. If it's too small for its vapor, it rains as it travels.
- A carry is gentle while the pearl goes at less than 400 pixels a second in a window of 1280 by 800. That shrinks with the picture, to 225 on a phone of 390 by 844 and 165 on one of 320 by 568.
- On a gentle carry, a loop that's nearly full nudges other puffs aside, mist included, so a cloud that fits its loop arrives dry, however snug that is. A loop that's already too small when it's tied gives by about a fifteenth, and then loses only what still doesn't fit. So it can lose more than 30 drops only if it was tied with more than that too many.
- A hard swing outruns the nudge, and a loop that was pulled tight sweeps up all that it meets. That's one which is quite full when it's tied, and has either a second coil or a head that's been drawn about 200 pixels away, in a window of 1280 by 800.
- Once it's untied, a pull wrings the cloud where it now is. Freed puffs drift home.
- The knot comes undone when no cloud is left in it, when its load becomes too wide, or when you hand the pearl to the dragon.
- When the dragon flies itself it carries clouds too, doing only what you can, and its rain counts.

### Diving

Lead the dragon into the river, and it makes a splash. It's the same when it flies itself, and with a knot tied or not. Being wet doesn't change how it moves, though the river buoys it up, and drags on a tied load.

- Where the body plunges in or bursts out, it throws up spray, which is higher and thicker the faster it goes. A thin tail or a glancing blow throws less. A stretch that goes through at less than about 180 pixels a second, in a window of 1280 by 800, makes only ripples.
- It's the body's speed that counts, and not the pearl's. A tail that whips through the surface throws spray and is heard, even out of sight, however slowly the pearl moves.
- A stretch that comes out sheds drips, fewer and fewer, and is dry after two and a half seconds of play.
- Spray and drips fall as rain does, in the same wind, and each makes a small ripple. A pause holds them where they are. With the sound on, a plunge is a soft splash.
- They aren't rain. They're still counted as the river's, so they change none of the counts, water no terrace and bring no carp.
- What's below the surface is tinted by the river, but for the pearl.
- A dragon that hovers throws no spray, however its tail sways or the river rises, and what sways out of the water doesn't drip until it flies on. Its splashing dies away after the pearl was last moved or a knot was tied, and it's hovering within a second and a half. A hand's tremble isn't a move. A resize throws no spray either, but for the known limit below.
- A long thrash makes thinner spray, so that there's about as much to draw as in a downpour. Each fast plunge of the head still splashes, however often it's dipped at one place, and the oldest ripples and droplets give way to it.

### Terraces

Three rice terraces stand on the far bank, at first at a quarter, a half and three quarters of the width. Each is as wide as an eighth of the window's longer side, or a fifth of its width if that's less. They stay at the water's edge as the river rises, so neither it nor the counts ever hide them.

- A raindrop waters a terrace if it reaches the river between that terrace's edges, or on one. It joins the river all the same.
- A terrace grows from bare earth through green to gold, and is ripe at 300 drops. Further drops count for nothing.
- When all three are ripe there's a harvest, and lanterns rise. After five seconds of play, three bare terraces replace them in new places, of which there are six sets. Terraces never overlap or leave the window.
- A resize keeps the counts and each terrace's share of the way across. It keeps the knot too, unless the load is too wide for the new window.

### The page

The title, the counts, their labels, the harvests and the advice can be read whatever is behind them. The pearl still follows you there, and wears a ring so that you can find it. In high contrast those words and the buttons keep their own colors, as the picture does, while the help and the tooltips take the theme's.

The buttons at the top hand the pearl back to the dragon (D), pause (P), turn the sound on (S) and show the help (?). A fresh press of an arrow ends a pause and takes the pearl back, but one that's still held does neither. If your device asks for less motion, the dragon hovers and waits for you. On a finer screen the picture sharpens within a second, up to about four million pixels. If the browser resets its graphics, the picture comes back by itself, paused or not. Nothing is saved, so a reload starts afresh.

## The rules that it keeps

The proofs are about the game's state, and not the picture. That the page shows that state, with the right counts and everything in its place, is only tested. So is how things move. These limits apply to all the rules:

- A puff counts as being where its middle is, and so does each of the 150 joints that make up the body.
- Places are proved to within rounding, and only up to about seven ordinary windows' widths away.
- Nothing is proved of a frame that crashes.

Three rules that are only tested have known limits, which are listed below.

**Cloud, rain and river always total 2,000 drops.**
- Proved: this always holds, and none of the three goes below zero. Resizing the window moves no drop between them.

**A puff is caught only if the body winds around it.**
- Proved: wherever the body crosses itself there's one loop, and there are no other loops. A puff that any loop winds around is caught once, by the tightest such loop, and no other puff is caught. That's so at the start, after every frame and after a resize.
- Proved: a loop that winds around a puff passes it on all four sides, and its turns around the puff are counted rightly, unless the puff is right under the body.
- Only tested: that last case, against a second method, on generated tangles. Crossings are compared with a second method too.

**Rain falls only when a loop is too small for the vapor inside.** Each drop needs a fixed area, however many coils there are. A loop's room is the number of drops that its area holds, rounded up.
- Proved: each new raindrop begins inside a loop that had more drops than room, and the cloud count falls by no more than that rain.
- Proved: when the loops squeeze, it does rain if any that has caught a puff is too small. A squeeze takes nothing from outside its loop, and no more than the vapor that doesn't fit.
- Only tested: measuring a loop's area, which can be off by a few drops, and that the loops squeeze about 12 times a second.

**A terrace grows only by rain that lands on it.**
- Proved: given where each drop landed, a terrace gains exactly those that are between its edges or on one, up to 300. No drop counts for two. Nothing else waters a terrace, and a resize or a knot changes no count.
- Proved: no count falls until there has been a harvest, which is counted once, when the third terrace ripens. Terraces never overlap or leave the window, whatever its shape.
- Only tested: finding where each drop landed, a terrace's width, that ripe terraces stay for five seconds and are then replaced, and that the new places differ from the old.

**A knot changes none of those rules.** What's proved above holds whether it's tied or not.
- Proved: there's a knot only while the body holds cloud. Asking for a knot ties one if there's a catch that isn't found too wide, and asking again unties it. Tying or untying doesn't itself move the dragon or any water.
- Only tested: that tied loops keep their puffs, coils and room, that their cloud stays in the window and above the river, and that a resize keeps the knot. Those are checked on every frame of 30 random tangles, each made by circling one cloud and then whipped about. The limit on a load's width is checked on 40 more, made of several loops in windows of any shape. That a gentle carry spills nothing which fitted is checked on 20 random ones, in windows of five shapes, and so is that a load settles on the river. The swing, the mark, reaching the outermost terraces, and which presses work the knot are only tested too.

**Spray begins only where the body meets the river, and drips only from a stretch that has just been in it.**
- Proved: each droplet of spray begins on the surface, beside a place where the body goes through it, and none begins while the dragon counts as hovering. Each drip begins on a joint that was under water less than three seconds before. The droplets and their ripples never number more than 320.
- Only tested: that there's any spray or drip at all, how high and thick it is, how it falls, when the dragon counts as hovering, and that a pause throws none. That a plunge of 500 pixels a second or more throws at least 15 droplets is checked in 32 random thrashes. That a resize throws none is tested only for a dragon that's hovering. test/splash.mjs listens for the splash. That a thrash is as smooth as a downpour was measured by hand.

**The dragon moves the same, wet or dry.** The compiler checks that the spray's code can't change the dragon. A test compares a dive with a record from before there was any spray.

**Double coils squeeze harder.** A catch has as many coils as the most turns that any one loop makes around one of its puffs.
- Proved: the coils are counted that way, and a catch is squeezed with all of them. From the same loop and vapor, two coils wring out twice as much in a squeeze as one, and more coils wring out more, up to all that doesn't fit. Around the same vapor, several coils aim for a circle that's at least a quarter narrower than one coil does.
- Only tested: that pulling does draw a loop in, that a double coil ends up tighter than a single one can, and that circling a cloud twice gets more rain than circling once. Those are compared in 180 gestures: each cloud, both directions, three sizes, three speeds, and a wide window and a tall one.

That a loop around two clouds has no waist or kink, and makes them one mass before it rains, is only tested. That's in 112 gestures: each pair of neighbors in a wide window and a tall one, both directions, two speeds and two shapes. A sharp turn that you draw yourself stays in the loop until it's pulled out, and if the head cuts across the loop, that makes two.

These are only tested too: how the dragon flies itself, the advice, the controls, the body's weight and spring, its hovering, the flutter of its fins, how a squeezed cloud gathers, darkens and bulges, and the rising of mist.

Page tests read pixels of the pearl, the head, the body, the fins, the clouds, the cloud that spills over the coils, the rain, the mist, the river, its ripples, the carp, a lotus, the rainbow, the lightning, the terraces in each color, the knot, its mark, the lanterns, the spray, the drips and the tint under water. test/words.mjs measures the words' contrast in screenshots, with the pearl behind each, and test/contrast.mjs does so in Chromium's emulation of high contrast. test/graphics.mjs crashes Chromium's emulated GPU, and wipes each canvas in turn. The rest of the drawing, such as the legs, the tail and the mountains, was checked by eye. The sound runs in the tests, but nobody has listened to it.

## Known limits

REVIEWS.md has the input for each of these, under its number there.

- The dragon that flies itself can, rarely, stick at the top of a short window, such as 844 by 340, until you take the pearl (bug 2).
- A resize can throw spray while the dragon flies itself with a knot tied (bug 4).
- With large fonts in a short window, such as a font of 24 in 640 by 360, some words lie over each other (bug 8).

## The code

It's all in site/src.

| | |
|-|-|
| rules/ | Crossings, loops, grips, water and terraces, with their claims |
| motion/ | The dragon, its knot, its spray, the weather and who leads the pearl, as plain values. Start at world.stet, whose claims tie the rules together |
| paint/ | The drawing. Start at scene.stet |
| play.stet, sound.stet | The page's state, its frames and its sound |
| app.stet, ledger.stet, tallies.stet, help.stet | The views |

The page uses Stet's look, icons, dialog, tooltips and shortcuts. It leaves out toasts, since the advice is one line that's always there and not a run of notices. The arrow keys don't go through shortcuts, which reports a press but not how long a key is held.
