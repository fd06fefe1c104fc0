# Reviews

## 2027-01-08, at 8cbaf43

I drove the built page in Chromium, a frame at a time: plunges, slow dips, knots around one cloud and two, turning a phone, and the keys with the help open. In 740 random steps of mouse, fingers, keys, pauses and resizes, the counts always made 2,000, no terrace's count fell before a harvest, and nothing panicked. On the world alone I played about 650 random games, tied loops around each pair of clouds in windows of many shapes, and left the dragon to fly itself for some hours.

Each bug below was seen on the page. Places are in pixels. The clouds differ a little on each load, so the numbers will too.

### Bugs, worst first

**1. Two clouds that are tied far apart leave the window, and sink into the river.**
- Input: in a window of 844 by 390, take the pearl and wait four seconds. Circle the left cloud, at (145, 132), once counterclockwise in a second, from below it and at a radius of 66. Go straight to below the right cloud, at (701, 114), in half a second. Circle that 1.1 times in the same way, and press C. Turn the phone, to 390 by 844.
- Right: README.md says that a tied cloud "stays in the window and above the river".
- Seen: both clouds and the head are off the screen, with only a straight length of body across it. On the world alone, 28 of the tied puffs were outside at once, by up to 104 pixels.
- It needs no resize. In 1366 by 650, do the same around (234, 221) and (1134, 189) at a radius of 108, and then move to (683, 98) in 1.5 seconds and rest. One cloud hangs partly above the window for some seconds, while the other lies partly in the river and past the left edge.

**2. The dragon that flies itself can get stuck for good at the top of a short window.**
- Input: open the page at 844 by 340, and leave it. It's rare: the page did it after six minutes in one run, out of nearly three hours of play. To repeat it on the world alone, take `Player()` from player.tests, `resize(844, 340)`, hand the pearl to the dragon, and run 210 seconds at 60 frames a second as play.stet's `advance` does.
- Right: it goes on flying, carrying clouds and making rain, as README.md says.
- Seen: the pearl stays pressed against the top edge, with the head half out of sight and a dark cloud in its coil. Five minutes later it hadn't moved and no count had changed, though "Let the dragon fly itself" was still lit. On the world alone, it was still there after ten.

**3. Lowering a tied cloud gently to the river flings it sideways, with spray and a splash.**
- Input: in 1280 by 800, click at (800, 550) and move to (650, 370) in 0.4 seconds. Go 1.3 times clockwise around (650, 210) in 2.1 seconds, and press C. Move to (800, 200) in three seconds, wait six, and then move straight down at 60 pixels a second.
- Right: README.md says that a dip that's slower than about 180 pixels a second "makes only ripples", with a knot tied or not.
- Seen: as the pearl passes y = 300, the load and its mark shoot about 280 pixels to the left in half a second, and the load jumps clear of the river. The coil and the tail throw spray, and a splash is played. On the world alone the load passed 1,400 pixels a second. All 16 slow dips that I tried there threw spray, 48 to 181 pixels high, where the ticket's fast plunge reaches 167.

**4. A resize throws spray while the dragon flies itself with a knot tied.**
- Input: open the page at 390 by 844 and turn the sound on. After 4.5 seconds of play, turn the phone to 844 by 390.
- Right: README.md says "A resize throws no spray either", and that it's the same when the dragon flies itself.
- Seen: 40 droplets were rising within half a second, and a splash was played. With no resize there were none, and no splash. On the world alone, one such turn made 93 against none.

### For the owner to decide

- A slow dip with no knot can splash away from the head. In the ticket's case 2, on the world alone, the body lurched at over 1,300 pixels a second, though the pearl went at 145. Spray rose up to 96 pixels, from places at x = 560 and further left. It didn't in my one run on the page. The ticket only rules out spray at the head, but README.md says "only ripples".
