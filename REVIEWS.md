# Reviews

Bugs 1, 3, 5, 6 and 7 have since been fixed, and README.md lists the other three as known limits. On the slow dip, the owner decided that it's the body's speed that counts.

## 2027-01-08, at 8cbaf43

I drove the built page in Chromium, a frame at a time: plunges, slow dips, knots around one cloud and two, turning a phone, and the keys with the help open. In 740 random steps of mouse, fingers, keys, pauses and resizes, the counts always made 2,000, no terrace's count fell before a harvest, and nothing panicked. On the world alone I played about 650 random games, tied loops around each pair of clouds in windows of many shapes, and left the dragon to fly itself for some hours.

Each bug below was seen on the page. Places are in pixels. The clouds differ a little on each load, so the numbers will too.

### Bugs, worst first

**1. Two clouds that are tied far apart leave the window, and sink into the river.**
- Input: in a window of 844 by 390, take the pearl and wait four seconds. Circle the left cloud, at (145, 132), once counterclockwise in a second, from below it and at a radius of 66. Go straight to below the right cloud, at (701, 114), in half a second. Circle that 1.1 times in the same way, and press C. Turn the phone, to 390 by 844.
- Right: README.md says that a tied cloud "stays in the window and above the river".
- Seen: both clouds and the head are off the screen, with only a straight length of body across it. On the world alone, 28 of the tied puffs were outside at once, by up to 104 pixels.
- It needs no resize. In 1366 by 650, do the same around (234, 221) and (1134, 189) at a radius of 108, and then move to (683, 98) in 1.5 seconds and rest. One cloud hangs partly above the window for some seconds, while the other lies partly in the river and past the left edge.

**2. The dragon that flies itself can get stuck for good at the top of a short window.**
- Input: open the page at 844 by 340, and leave it. It's rare: the page did it after six minutes in one run, out of nearly three hours of play. To repeat it on the world alone, take `Player()` from player.tests, `resize(844, 340)`, hand the pearl to the dragon, and run 210 seconds at 60 frames a second as play.stet's `advance` does.
- Right: it goes on flying, carrying clouds and making rain, as README.md says.
- Seen: the pearl stays pressed against the top edge, with the head half out of sight and a dark cloud in its coil. Five minutes later it hadn't moved and no count had changed, though "Let the dragon fly itself" was still lit. On the world alone, it was still there after ten.

**3. Lowering a tied cloud gently to the river flings it sideways, with spray and a splash.**
- Input: in 1280 by 800, click at (800, 550) and move to (650, 370) in 0.4 seconds. Go 1.3 times clockwise around (650, 210) in 2.1 seconds, and press C. Move to (800, 200) in three seconds, wait six, and then move straight down at 60 pixels a second.
- Right: README.md says that a dip that's slower than about 180 pixels a second "makes only ripples", with a knot tied or not.
- Seen: as the pearl passes y = 300, the load and its mark shoot about 280 pixels to the left in half a second, and the load jumps clear of the river. The coil and the tail throw spray, and a splash is played. On the world alone the load passed 1,400 pixels a second. All 16 slow dips that I tried there threw spray, 48 to 181 pixels high, where the ticket's fast plunge reaches 167.

**4. A resize throws spray while the dragon flies itself with a knot tied.**
- Input: open the page at 390 by 844 and turn the sound on. After 4.5 seconds of play, turn the phone to 844 by 390.
- Right: README.md says "A resize throws no spray either", and that it's the same when the dragon flies itself.
- Seen: 40 droplets were rising within half a second, and a splash was played. With no resize there were none, and no splash. On the world alone, one such turn made 93 against none.

### For the owner to decide

- A slow dip with no knot can splash away from the head. In the ticket's case 2, on the world alone, the body lurched at over 1,300 pixels a second, though the pearl went at 145. Spray rose up to 96 pixels, from places at x = 560 and further left. It didn't in my one run on the page. The ticket only rules out spray at the head, but README.md says "only ripples".

## 2027-01-08, a second look, at 98157d7

The code is as it was, so I looked where the review above didn't. On the built page in Chromium I tried high contrast, large fonts, a reset of the graphics, fast screens, windows from 1 by 1 to 4000 by 100, a finger held as the help opens, tight scribbles, and bringing two tied clouds to the outer terraces of a phone. On the world alone I tried 10 to 360 frames a second, 180 gentle carries, the mark against where the rain lands, and turning a phone and back with an untied catch. The dragon that flies itself had a harvest within 93 seconds in each of 63 games, in seven windows and at three frame rates. Nothing panicked, and I saw no proved rule broken.

Each bug below was seen on the page. Places are in pixels.

### Bugs, worst first

**5. In high contrast, the words and counts can't be read.**
- Input: open the page at 1280 by 800 with forced colors on, as in a Windows contrast theme. I used Chromium's emulation, `forced-colors: active`, both light and dark.
- Right: README.md says that the title, the counts, their labels, the harvests and the advice "can be read whatever is behind them".
- Seen: their letters swell and run together into solid blots, black in the light theme and white in the dark. The title can just be made out. The advice, the terraces' counts and the four counts at the foot can't, so there's no telling how near a terrace is to ripe.

**6. After the browser resets its graphics, the sky is black and the pearl isn't under the pointer.**
- Input: play at 1280 by 800, and have the canvases lost and restored, as when a graphics driver restarts. I started Chromium with `--enable-gpu --use-angle=swiftshader --enable-unsafe-swiftshader --ignore-gpu-blocklist --enable-gpu-rasterization`, and sent it `Browser.crashGpuProcess` by the DevTools protocol. Then click at (1000, 400).
- Right: the picture comes back as it was, with the pearl at (1000, 400).
- Seen: the sky, the sun and the mountains are gone, and the rest is drawn too large. The pearl is at (1125, 450), the terraces are away from their counts, and most of the river is below the window. On a phone of 390 by 844 with a pixel ratio of 3, the game shrinks to two thirds of its size, in the top left corner. Both were still so 13 seconds after the reset. A pause mended the first, but nothing tells the player that, and a reload would lose the harvests.

**7. A cloud that's carried gently in a snug loop can pour all the way.**
- Input: in 1280 by 800, click at (800, 550) and move to (1068, 360) in 0.6 seconds. Go 1.3 times clockwise around (1068, 245), at a radius of 115 and 1.6 seconds a lap, and press C. Move to (320, 100) in eight seconds, which is about 90 pixels a second, and wait three. The clouds differ on each load, so it may take a few tries.
- Right: README.md says that "a cloud that's carried gently arrives dry". Its exceptions are a hard swing and a loop that's been wrung, and this is neither.
- Seen: in two of nine loads, no rain was falling when the knot was tied, and it began a second later. About 540 drops fell, which is nearly two clouds, and about 50 of them watered the middle terrace. A third load was already dripping, and six arrived dry, as did ten with a radius of 120 or 125. On the world alone, 13 of the 180 carries began unwrung and then spilled 114 to 613 drops. Their loops were 91 to 97 percent full.

**8. With large fonts in a short window, words lie over each other.**
- Input: set the browser's font size to 24, which is Chromium's "Very large", and open the page at 640 by 360.
- Right: the counts, their labels, the harvests and the advice can all be read.
- Seen: "0 harvests" is printed under "2,000 Drops", and its number is hidden. The advice is a column of eight lines down the middle of the sky, which runs into the middle terrace's count. The same words overlap at 568 by 320 and 667 by 331. With the usual font, nothing overlapped in any of 14 windows.

### For the owner to decide

- The splash in a slow dip, which the review above saw only on the world alone, happens on the page too. With the sound on, make the move of the ticket's case 2 in 16 seconds, on whole pixels. Two or three splashes are played, with next to no spray in the window. The first comes while the pearl is still at y = 304, and the only droplets are past the left edge. The same move in eight seconds played none at 60 frames a second, but two at 120 and one at 144. Should a sway of the tail be heard, even out of sight?
