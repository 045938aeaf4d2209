# Reviews

## 2027-01-08, of b1dc137

Places are in cells, unless they're called pixels.

### What was tried

I read the rules, the input code and the panels, and drove the built page in Chromium by mouse and by touch. These held up:
- One puff for a press, also when it's let go over the panel or with a second button down. No fog from a puff in any of 40 uneven loops of wire, and all 100 droplets once the loop was removed.
- Links that were pasted over the address, had a query before the `#`, or had a stray ending. The browser's Back and Forward around "Build on this summit", after which the usual game was as it had been left.
- 1,644 random clicks, drags and resizes, with no panic, and a count of droplets that always added up.
- In tests that I didn't commit: 600 usual nights, numbered 3 to 7, each of which had two questions or more and barbs at most 16° out; and 20 minutes of thick cloud from each of four winds, which never shut the fog out.

### Bugs

**1. Pressing a wind's arrow to choose it can move the wind, and lose the trial and its link.**
- Input: at 1280 by 720, choose "Set a night" and "Try it", and wait for the link. Press the east wind's arrow at pixel (836, 139), slip one pixel to the right, and let go.
- Right answer: wind 2 is chosen and is still "east, 45° up", and the morning and the link stay. README.md says that pressing an arrow chooses its wind, and a press there that doesn't slip does just that. A pixel is a fifth of a degree.
- What it did: wind 2 jumped to "east, 43° up", and the morning and the link went. Putting it back to 45° doesn't bring them back, and a new trial has other fog. A second press on the arrow with no slip does the same, as in a double click. So does a finger that slips one pixel, at 390 by 760.

**2. A hut that's put up near the east side of a wide window can't be seen.**
- Input: at 1280 by 630, choose Hut, and press at pixel (1220, 300).
- Right answer: a hut appears, as the hint says, or else nothing is built.
- What it did: no hut appeared, though Automatic went off. It's built below the bottom of the window: its highest cell is in row 474, and the view ends at 475. Nothing shows where to press to remove it.

### For the owner to decide

1. **In a friend's night, following the feathers can score nothing.** Remove every piece, and draw a wire from (100, 300) to (620, 300). Set west, 10° up for 10 seconds, and east, 45° up for 8. Both are asked about. The west wind's feathers along the wire point about 40° up, and guessing that gave "30° out, 0 points". On an upright wire, winds from 70° up left barbs that were 20° out. The answers are the winds that blew, but only the usual sculptures are tested for being readable. Should a trial warn of a layer whose feathers are that far off?
2. **A heavy puff doesn't follow the wind when it's swung,** though the ticket says that a puff does. In a dry west, level wind, puff at (450, 160), and swing at once to east, level. With Droplets at 0, 60, 71 or 80, all 100 turn back. At 85, 90 or 100, none does, and they leave against the wind. Ordinary heavy fog is steered the same way, and the one test of this uses the finest droplets. Is that wanted?
3. **The ticket's case 5 still isn't met.** A puff at (360, 384) made no droplets, where the ticket expects some. README.md already asks about this.
4. **Some mangled links get no message.** With its `=` escaped as `%3D`, in capitals throughout, or cut off right at its `#`, a link opens Grow and says nothing. The friend isn't told that there was a night. Should the first two get "This link is damaged", or the first be played?

## 2027-01-08, a second review, of 5687825

This one looked where the first didn't. The code is the same, so that one's bugs and questions still stand. Places are in cells, unless they're called pixels.

### What was tried

I read the rules, the input code and the panels, and drove the built page in Chromium, with a software GPU that drew only when I wanted a picture. These held up:
- Double clicks on the buttons that guess, and on "Set a night" and "Play the usual nights". A round by the keyboard alone. A touch that's canceled, a second finger, a dialog that opens during a drag, and a drag that's let go outside the window.
- Windows from 1 by 1 to 9,000 by 300 pixels, addresses with bad escapes or emoji, the real clipboard, no WebGPU, and crashes of the browser's GPU process. None gave a panic.
- Thick cloud, swung from side to side until 800,000 droplets had come in. Chip and Puff still answered at once, and a thaw took 16 seconds.
- A short wind in a friend's night, under or over long ones. Its white ice could still be seen once they were colored.
- In a test that I didn't commit: 1,200 usual nights, numbered 1, 2, 8 and 9. Each had two questions or more, no more faint winds than gusts, and barbs at most 19° out.

### Bugs

**1. A double click on a button that goes away also uses the chosen tool on the picture behind it, which can lose a piece or a trial.**
- Input: at 1280 by 720, draw a wire from pixel (690, 396) to (860, 396). Choose Remove, press "Start over", and double-click "Cancel" at pixel (720, 396).
- Right answer: nothing changes, as after a single click there. The person has just said no to losing what they built, and elsewhere on the page a second click costs nothing.
- What it did: the wire was removed, and there's no undo. That happened with 0.1 and with 0.25 seconds between the clicks, and with a double tap at 390 by 760.
- Likewise at 800 by 370: choose Mast, "Set a night" and "Try it", wait for the link, and double-click "Back" at pixel (41, 351). A mast went up in the corner, mostly behind the panel, Automatic went off, and the trial and its link were gone. After a single click they're still there.
- And a double click on "Clear it" gives a new summit whose Automatic is already off.

### For the owner to decide

1. **A long wind that leaves a wall of ice can be called a faint gust.** At 1280 by 720, add a sign from (160, 180) to (220, 270) to the opening summit. Set west, level; overhead; and east, 30° up, for 10 seconds each. The west wind coats the whole board and its post in long feathers, but is "too faint to ask about", and the friend is told of "a gust that left too little to read". That follows the rule, which counts only the middle of the scene, but nothing shows where the middle is. With a fence from (200, 140) to (520, 140), and winds from 60° up on each side, the page advised "Try longer winds" when both had the full 10 seconds. Should it say that the ice is outside the middle?
2. **On a small phone the panel covers ice that's asked about.** That ice goes down to row 350, and README.md gives this limit only for windows of 300 pixels or less. A trial of four winds is covered from row 321 at 640 by 360, and from row 302 at 568 by 320, where the sign and the mast's lower half are behind the panel. A friend's solved night with three answers is covered from row 326 at 360 by 600. While there was a wind to guess, with up to two answers, it was clear at all 24 sizes that I tried. Should it fit, or should README.md give these limits?
3. **A wire can be built inside the rock, where it can't be seen.** At 390 by 760, choose Wire and tap pixel (195, 580), just above the panel. Nothing appears, but it counts as a piece, and withdraws a trial and its link. Should it build nothing, as a puff there makes nothing?
4. **A quick sweep with Remove can jump over a piece.** At 1280 by 720, sweep across the mast's pole along pixel row 190. At 40 pixels a move it always went, and at 50 it stayed in two tries of five. Should a sweep take all that it crosses?
5. **The Grow tab does nothing while a night is being set.** It's shown as chosen, and clicking it leaves the winds' panel up. Should it do what "Back" does?
