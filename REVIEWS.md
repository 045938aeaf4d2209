# Reviews

## 2027-01-08, of b1dc137

Places are in cells, unless they're called pixels.

### What was tried

I read the rules, the input code and the panels, and drove the built page in Chromium by mouse and by touch. These held up:
- One puff for a press, also when it's let go over the panel or with a second button down. No fog from a puff in any of 40 uneven loops of wire, and all 100 droplets once the loop was removed.
- Links that were pasted over the address, had a query before the `#`, or had a stray ending. The browser's Back and Forward around "Build on this summit", after which the usual game was as it had been left.
- 1,644 random clicks, drags and resizes, with no panic, and a count of droplets that always added up.
- In tests that I didn't commit: 600 usual nights, numbered 3 to 7, each of which had two questions or more and barbs at most 16° out; and 20 minutes of thick cloud from each of four winds, which never shut the fog out.

### Bugs

**1. Pressing a wind's arrow to choose it can move the wind, and lose the trial and its link.**
- Input: at 1280 by 720, choose "Set a night" and "Try it", and wait for the link. Press the east wind's arrow at pixel (836, 139), slip one pixel to the right, and let go.
- Right answer: wind 2 is chosen and is still "east, 45° up", and the morning and the link stay. README.md says that pressing an arrow chooses its wind, and a press there that doesn't slip does just that. A pixel is a fifth of a degree.
- What it did: wind 2 jumped to "east, 43° up", and the morning and the link went. Putting it back to 45° doesn't bring them back, and a new trial has other fog. A second press on the arrow with no slip does the same, as in a double click. So does a finger that slips one pixel, at 390 by 760.

**2. A hut that's put up near the east side of a wide window can't be seen.**
- Input: at 1280 by 630, choose Hut, and press at pixel (1220, 300).
- Right answer: a hut appears, as the hint says, or else nothing is built.
- What it did: no hut appeared, though Automatic went off. It's built below the bottom of the window: its highest cell is in row 474, and the view ends at 475. Nothing shows where to press to remove it.

### For the owner to decide

1. **In a friend's night, following the feathers can score nothing.** Remove every piece, and draw a wire from (100, 300) to (620, 300). Set west, 10° up for 10 seconds, and east, 45° up for 8. Both are asked about. The west wind's feathers along the wire point about 40° up, and guessing that gave "30° out, 0 points". On an upright wire, winds from 70° up left barbs that were 20° out. The answers are the winds that blew, but only the usual sculptures are tested for being readable. Should a trial warn of a layer whose feathers are that far off?
2. **A heavy puff doesn't follow the wind when it's swung,** though the ticket says that a puff does. In a dry west, level wind, puff at (450, 160), and swing at once to east, level. With Droplets at 0, 60, 71 or 80, all 100 turn back. At 85, 90 or 100, none does, and they leave against the wind. Ordinary heavy fog is steered the same way, and the one test of this uses the finest droplets. Is that wanted?
3. **The ticket's case 5 still isn't met.** A puff at (360, 384) made no droplets, where the ticket expects some. README.md already asks about this.
4. **Some mangled links get no message.** With its `=` escaped as `%3D`, in capitals throughout, or cut off right at its `#`, a link opens Grow and says nothing. The friend isn't told that there was a night. Should the first two get "This link is damaged", or the first be played?
