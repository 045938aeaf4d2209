# Rime on the Summit

Rime is the ice that freezing fog leaves, and it grows *into* the wind. This page has a mountain top, seen from the side, with a few thousand droplets blowing over it. Each freezes on the first thing that it brushes, and the feathers come from that alone. It needs a browser with WebGPU.

    stet run      # serves it at http://127.0.0.1:8080
    stet prove    # proves the claims
    stet test     # runs the tests, which takes some minutes, since some draw in software

**Grow.** Drag around the mast to swing the wind, and set how wet it is and how heavy its droplets are. Put up masts, fences, signs and huts, or draw any shape in wire. Chip a feather at its root and all of it falls. Call up the sun to see your work, or thaw it. Until you take over, the wind wanders by itself, and each night ends in a sunrise and a thaw. A feather that reaches the edge of the scene snaps.

**Guess.** Cloud hides the summit while two to four winds grow a sculpture. In the morning, drag the arrow to where you think one of them came from. Each guess uncovers the nearest wind that's left, and colors its layer. Within 5° scores 100 points, and 30° out scores none. The order of the winds isn't asked, since feathers on opposite sides don't show it. Nothing is saved across a reload.

## The rules

**Every droplet either freezes once or leaves the scene.** These are proved, in storm.stet, droplet.stet and summit.stet:
- The droplets that have come in always equal those aloft, those that left and those that froze.
- Each frozen droplet makes one crystal, in a cell of its own. The exception is a droplet whose cell is filled while it's there, which freezes into what filled it. Ice that melts or falls stays counted.
- Each tick of flight uses up some of a droplet's time, and it has at most 24 seconds' worth. To make that so, one that's still there after 15 seconds sinks.

**Ice gathers only on surfaces that the wind can reach.** These are proved, in the same files:
- Droplets come in only through open air at the edge of the scene, and neither building nor melting makes ice.
- While a place is sealed off and has no fog in it, no droplet gets in and no ice forms there. Fog that was already inside when it was sealed can still freeze.
- Every crystal touches rock, something built, or older ice.

**A round asks only about winds that left a visible layer, and its answer is the wind that really blew.** These are proved, in night.stet and round.stet:
- A wind gets a layer if, and only if, it left at least 500 crystals in the middle of the scene, and there are as many questions as layers.
- Every crystal of a layer froze while the wind was the one that its answer names.
- A guess uncovers the nearest hidden wind, and changes no ice.

**The rest is only tested:**
- That droplets fly the way that the wind says, so that feathers point into it. In eight sample rounds, each layer's shape points within 15° of its answer.
- That one post shelters the next, and that fine droplets slip around a board but not a wire.
- That a window shows the middle of the scene, that a round has at least two questions, and the scoring.
- That a loop of wire seals what's in it, and the other tools.
- What the page says and draws. app.tests looks in the picture for the sky, mountain, buildings, fog, ice, falling ice, arrows, cloud and colored layers. A crystal is drawn as a barb several cells long, so its tip may overhang a shelter.

The stars, aurora, glints and droplets' streaks have only been looked at. The page has only been run on a software GPU, so its frame rate on a real one isn't known.

## The code

It's all in site/src. The rules above are kept in whole numbers, on a grid. air.stet and weather.stet propose where each droplet goes, and can't break them. studio.stet and game.stet are the two modes, and world.stet holds both. draw/ has the shaders, starting from picture.stet, and page/ has the input and the panels.

The page uses Stet's look, tabs and icons. It leaves out extra/data_table, since a round's few answers are a color key and not a table; shortcuts, since the buttons and sliders already take the keyboard; and tooltips, toasts and dialog, since one line of hints says what's needed without covering the ice.
