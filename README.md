# Rime on the Summit

Rime is the ice that freezing fog leaves, and it grows *into* the wind. This page has a mountain top, seen from the side, with a few thousand droplets blowing over it. Each freezes on the first thing that it brushes, and the feathers come from that alone. It needs a browser with WebGPU.

    stet run      # serves it at http://127.0.0.1:8080
    stet prove    # proves the claims
    stet test     # runs the tests, which takes some minutes, since some draw in software

**Grow.** Drag around the mast to swing the wind, as far as 30° below the horizon, and set how wet it is and how heavy its droplets are. Put up masts, fences, signs and huts, or draw any shape in wire. A piece is put up only if some part of it is both out of the rock and at least 10 cells above the window's bottom edge. Otherwise nothing changes, not even Automatic or a trial. A click with Remove takes away the newest piece there, and a sweep takes more. Chip a feather at its root and all of it falls. Call up the sun to see your work, or thaw it. Start over asks first. Until you take over, the wind wanders by itself, and each night ends in a sunrise and a thaw. Steering switches Automatic off and brings the night back. So does putting up a piece while Automatic is on, and the wind then stays where it was. A feather that reaches the edge of the scene snaps.

**Puff,** in Grow, lets out a little fog where you press. It scatters up to 100 droplets over a round patch that reaches 12 cells, at any wetness, and holding or dragging adds no more. They set off with the wind, and from then on they're ordinary fog, which may be too heavy to turn back when the wind is swung. Those that would fall in rock, a piece or ice, or outside the scene, aren't made. Nor are those in a place that's sealed off, such as a closed loop of wire or the gaps in a mast or a fence, since ice gathers only where the wind can reach. A puff switches Automatic off and brings the night back, and leaves the wind, the sliders and any trial as they were. A press that makes no droplets changes nothing.

**Guess.** Cloud hides the summit while two to four winds grow a sculpture. In the morning, drag the arrow to where you think one of them came from. It stops at the horizon. A gust that left too little to read isn't asked about, and its ice is gray. Each guess uncovers the nearest wind that's left, and colors its layer blue, pink, green or yellow, in that order. The arrow has to move before the next one. Within 5° scores 100 points, and 30° out scores none. The order of the winds isn't asked, since feathers on opposite sides don't show it.

**Set a night,** from Grow, shows your pieces bare of ice, with two to four winds in the order that they'll blow. Choose a wind by its tab or by pressing its arrow, then drag or use the sliders. A press on an arrow moves nothing until the pointer, or the crosshair, has been more than 10 pixels from where it went down, and a press off the arrows aims the chosen wind at once. In a trial's morning, a wind that isn't asked about has no arrow, but can still be pressed where that was. A wind stops at the horizon, and blows for 1 to 10 seconds in the fog of any secret night. A new wind blows last, for 8 seconds, from where there's most room. Grow and your game stand still until you go back, and Start over leaves the winds alone.

"Try it" refuses the first two winds that are less than 40° apart, or a summit that won't fit in a link. Otherwise it grows the night in fresh fog. In the morning each visible layer has its color and arrow, in the order that they blew, and the other ice is gray. A wind that isn't asked about is marked "too little in the middle", and the middle is then outlined, from cell (240, 120) to (480, 350). There's a link if at least two winds are asked about. If there's none, longer winds are advised only when one that isn't asked about is under 10 seconds. A trial waits for you while you're away, but changing a wind or a piece withdraws it and its link. Links that you've sent still work.

**A friend's night** is what a link opens, in Guess. It's a round like any other, but its points never join the running score, and a reload plays it afresh. It never speaks of a gust, since gray ice may be from a long wind, and it has no outline. Once it's solved, "Play the usual nights" goes to the ordinary game. "Build on this summit" asks first, and then gives Grow its pieces, with no ice, at night and with Automatic off. Either takes the night out of the address, and the browser's Back brings it back. A link that's cut short, mistyped or past a limit gets "This link is damaged", and the page opens in Grow.

In every mode, a drag past a limit gives the nearer one. A drag that's straight below, to the nearest degree, gives the east one.

**A double click** on a button that goes away counts once. When a click or tap removes a button, moves it or covers it with a question, a second press at that spot within half a second does nothing, even if it goes on to drag. The spot reaches 10 pixels for a mouse, and 24 for a finger or a pen. A button that stays takes both clicks.

**With a keyboard,** Tab to the picture. The arrow keys move a crosshair, by one pixel with Shift. Space presses there, so hold it to drag, and Escape cancels a piece that's being drawn.

## Limits

- A reload keeps nothing. It loses the pieces, the winds that you've set and the score, with no warning.
- A link has at most 4,000 characters, counting the page's address. Twenty pieces fit, with wire among them that totals twice the scene's width, if that address has up to 700. So do about 125 pieces with no wire. The slowest summit that fits holds the page up for about a second as it opens.
- A link has two to four winds, from the horizon or above, at least 40° apart, of 1 to 10 whole seconds each. Each of its pieces is drawn through points that a drag in Grow can reach, which is two points for all but a wire. One that breaks any of these is refused at once, and one with fewer than two winds to ask about is refused in the morning.
- A link hides its winds from a reader, but not from a programmer.
- A link holds how to grow its ice, and not the ice. So a later change to the pieces or the fog would change the nights that have been sent. link.tests keeps one, to catch that.
- The panel, or resizing the window, can still hide a piece. A link keeps all its pieces, seen or not.
- Whatever follows the `#` and begins with "night", in small letters or capitals, is played if it's sound, and is otherwise called damaged. So is a link that's cut short in that word, or mistyped there and whole after it. Any other address opens Grow with no message, even a link that has lost all that follows its `#`.
- In a window that's 300 pixels high or less, the panel can cover the bottom of the ice that a round asks about. On small phones, such as 640 by 360 or 360 by 600, it can also cover ice in a trial or a solved night.
- A quick sweep with Remove can skip a piece.

## The rules

### Every droplet either freezes once or leaves the scene

Proved, in droplet.stet, storm.stet and scene.stet:
- The droplets that have come in always equal those aloft, those that left and those that froze. A tick flies each droplet once, and counts it by how that ended. One leaves only at the edge.
- Each frozen droplet makes one crystal, in a cell of its own. The exception is a droplet whose cell is filled while it's there, which freezes into what filled it. Ice that melts or falls stays counted.
- Each tick of a scene uses up some of every droplet's time, and it has at most 1,440 ticks, which is 24 seconds. To make that so, one that's still there after 15 seconds sinks. Dry air brings no droplets, and so it clears.
- Building, removing, chipping, snapping and melting leave every droplet and its count as they were.

Only tested: that the page's frames go on calling for ticks, and that wet air brings any droplets.

### Ice gathers only on surfaces that the wind can reach

Proved, in those files, summit.stet, exposure.stet and studio.stet:
- The wind brings droplets in only through open air at the edge of the scene. A puff puts them only in open air that isn't sealed off. Only a tick makes ice.
- While a place is sealed off and has no fog in it, no tick or puff brings a droplet or new ice there. Fog that was already inside when it was sealed can still freeze.
- A new crystal forms within four cells, across and down, of where a droplet began that tick. So none forms in an open lee that no droplet comes near.
- Every crystal touches rock, something built, or older ice.
- Filling or emptying some cells changes just those, and the ice that loses its hold. A crystal falls if, and only if, it was displaced or its support has gone.
- All the cells of a piece that you put up stop the fog. Removing a piece opens no hole in the rock or in a piece that's left, and the wind, chipping, snapping and melting change nothing but ice.

Only tested:
- Which cells a drag, a piece or a tool picks out. That includes that a loop of wire is sealed, which is tried on generated loops.
- That the rock and the pieces that a scene begins with stop the fog, as on the opening summit or in a friend's night.

### One press gives at most one puff, and only in Grow

Proved, in storm.stet, studio.stet, world.stet and app.stet:
- A press with Puff in Grow gives one puff. Holding, dragging and letting go give none, and no secret night or trial has one.
- A puff makes at most 100 droplets, and the count goes up by just those. Of the droplets that it scatters, it makes each one that has a way through open air to the edge of the scene.
- A puff that makes any droplets switches Automatic off and brings the night back, and changes no other control. One that makes none changes nothing in Grow.
- A puff changes neither game, and withdraws no trial.

Only tested:
- That the page sends one press each time that the pointer or Space goes down.
- That the rest of a click or a drag with Puff leaves the wind, the pieces and any trial alone. The last two rules above are proved only for the moment of pressing.
- That a puff scatters 100 droplets within 12 cells, which set off with the wind and are the same at any wetness, and that it can be seen.
- That a puff follows a wind that's swung. That's tested with the finest droplets, and the heaviest don't turn back.

### A round asks only about winds that left a visible layer, and its answer is the wind that really blew

Proved, in riddles.stet, puzzle.stet, world.stet, night.stet, round.stet, scene.stet and game.stet:
- A night, whether it's a usual one or a friend's, has two to four winds, so there's a color for each layer. They come from the horizon or above it, and at least 40° apart.
- The winds blow in turn. Each begins in clear air, and has wet weather for all of its time. It ends within 1,440 ticks of that, so every night ends.
- A wind gets a layer if, and only if, it left at least 500 crystals in the middle of the scene. The layer is all of that wind's ice and no other's, and is never lost.
- The wind that an answer names is the one that was given to the code that brought in its layer's droplets and steered them. Until it sinks, a droplet that stays aloft moves just as it's steered.
- The barbs that the picture is given are the crystals, one each and in the same order.
- A guess uncovers the nearest hidden wind, and changes no ice. No layer is uncovered twice, and a round is solved only when all have been. A guess scores 100 just when it's within 5°, and nothing just when it's 30° out or more.

The proof stops where the floats begin, so these are only tested:
- That a wind's number becomes the right direction. For all 360 winds, arriving droplets and those steered in open air head within 12° of it, and within 1° on average. In four sample nights, the fog that made each layer moved within 2° of its answer.
- That the ice of a usual night shows its wind. In eight sample rounds, each layer's shape and its drawn barbs both point within 15° of its answer. In 32 more, the barbs are less than 20° out, so following them uncovers the right layer. A barb leans partly by the wind that its crystal records, while the shape comes from the droplets alone. These tests measure the barbs, and not the picture's pixels.
- That a window shows the middle of the scene, that a usual round has at least two questions, and that the score adds up.

Nothing checks that a friend's night can be read. Where a wind grazes a long, flat piece, its feathers can point 30° away from it, and following them then scores nothing.

### Ice is white just when its wind is still to be guessed

Proved, in spans.stet, game.stet and draw/picture.stet:
- The barbs that a round's picture picks to draw white are those of the layers that haven't been uncovered, and no others.
- Those that it picks to draw gray are all that are in no layer, in a solved round and a replay too. None of them gets a layer's color.
- The report says that there's a gust's ice if, and only if, some is on show, and so never before morning.

Only tested: that the shaders then draw them white and gray, what the panel says of gray ice, and that the layers' colors are far apart.

### The wind stays above the rock, and what's built doesn't thaw by itself

Proved, in compass.stet, controls.stet, studio.stet and world.stet:
- The wind that blows in Grow is never more than 30° below the horizon, and a guess is never below it. A wind that's asked for past a limit gives the nearer one, and straight below gives the east one.
- Putting up a piece while Automatic is on switches it off and brings the night back. It changes no other control, and none at all if Automatic was off.
- With Automatic off, time alone never switches it on, moves the wind or begins a thaw, and no ice melts outside a thaw. No drag begins a thaw or switches Automatic on.

Only tested: the direction that a drag asks for, the sliders' ends, what the hour buttons and the switch do, and that Chip, Remove and a canceled piece leave Automatic and the hour alone.

### A stray press costs no piece, trial or link

Proved, in studio.stet, world.stet and app.stet:
- A piece that's let go is put up if, and only if, one of its cells is both out of the rock and at least 10 rows above the one given as the window's bottom. Otherwise letting go changes no piece, ice, control or trial.
- While a night is being set, a press that's found to be on an arrow chooses that wind. The rest of that press moves no wind and withdraws no trial, until the pointer is said to have strayed. Any other drag aims the chosen wind.

Only tested:
- Which row the window ends in, which arrow a press is on, and that straying is more than 10 pixels.
- That a second press does nothing where a button has gone, by mouse and by finger, and that other presses still work.

### The page tells nothing of a wind before it's guessed

A game's round is private, so the compiler lets the page have only its phase, report, sculpture and barbs, and which barbs are a gust's. Proved, in game.stet, world.stet and app.stet:
- Two games that are equally far along, with the same answers so far and as many layers, give the same report whatever their hidden winds are. From morning on, the report also tells whether there's gray ice.
- No barb is given out before morning, and all of them are while there's a wind to guess.
- Only a guess uncovers a wind. It uncovers one, for the direction that the player's arrow is set to, unless that repeats the round's last guess. So a double click never costs two questions.

The report does tell how many winds there are. Its progress bar also moves on when a wind's last droplet has gone, which takes about 170 ticks for a wind from overhead and 250 for a level one. Those 80 ticks pass in a few frames. It moves faster through a short wind than a long one.

Only tested: all of the screen's text before and after a guess, and that the picture is given no fog, no arrow or color for a hidden wind, and no arrow for a gust.

### A link plays the night that its setter tried, or none

Proved, in studio.stet, link.stet, trial.stet, world.stet and draw/picture.stet:
- Each of Grow's pieces has a sketch, which is the points that it was drawn through, and is just what that sketch lays out. Any trial is always of the present sketches and winds.
- A trial is refused if, and only if, two of its winds are less than 40° apart or its link wouldn't fit. It gives out its link just when its night is over and has two layers or more.
- A trial's morning picks longer winds as its advice just when a wind with no layer is under 10 seconds, and picks the outline just when some wind has no layer.
- A link has at most 4,000 characters, and reads back as exactly the sketches, winds and fog that it was made from. The trial and the friend's round begin as the same night, with those winds.
- A link is found to be damaged if the part after its `#` is cut short but not gone, or has any one character changed. Whatever begins with "night" there, in small letters or capitals, is either played or found to be damaged. A damaged link plays no night.
- No link that's played has over 4,000 characters or breaks a limit on the winds, and no friend's morning has fewer than two winds to guess.

Only tested:
- That the night has the link's pieces in it.
- That the two nights, having begun alike, end with the same ice, crystal for crystal, at other frame rates and after other play. The page has only been run in Chromium.
- That twenty pieces fit, that a character which is dropped, added or swapped with the next is noticed, and that the heaviest links and forged ones open without a hang or a panic.
- Which winds are marked as asked about, their colors and arrows, that the outline is drawn around the middle, the page's messages, copying, and reading the address.

### Setting a night, or playing a friend's, leaves the rest alone

Proved, in world.stet:
- While a night is being set, time, drags, "Try it" and "Back" change nothing in Grow or in either game, and none of their controls. "Set a night" itself changes neither Grow's scene nor a game.
- Opening and playing a friend's night changes nothing in the usual game, and a friend's game has no points from any other night. The two do share the arrow that guesses.

Only tested: that the panel's tabs, sliders and buttons change just the winds, and what "Build on this summit" does.

### The rest

It's proved, in app.stet, that the page starts over, or builds on a friend's summit, only after the person has said yes to a dialog.

Nothing is proved about a call that panics. The counters, and some indexes that are mostly into the barbs, are checked as the page runs. These are only tested:
- That one post shelters the next, that fine droplets slip around a board but not a wire, and where a puff's droplets end up.
- That each tool does its job, by mouse and by keyboard, and the hours and the wandering wind.
- What the page says and draws. app.tests looks in the picture for the sky, mountain, buildings, fog, a puff, ice, falling ice, arrows, cloud, colored layers, gray ice and a sign's paint. A crystal is drawn as a barb several cells long, so either end of it may overhang a shelter.
- At several sizes of window, that the panel is clear of the wind's arrow and of the ice that's asked about, that the hint is clear of every arrow, that the answers and the controls for four winds have room, and that the tools fit and the chosen one is named.

The stars, aurora, glints and droplets' streaks have only been looked at. The page has only been run on a software GPU, so its frame rate on a real one isn't known.

## The code

It's all in site/src. The rules above are kept in whole numbers, on a grid. air.stet and weather.stet propose where each droplet starts and goes, and can't break the first two. studio.stet and game.stet are the two modes, forecast.stet and trial.stet set a night, and world.stet holds them all. A link carries a Puzzle, whose layout is recorded in saved/. draw/ has the shaders, starting from picture.stet, and page/ has the input and the panels.

The page uses Stet's look, tabs, icons, dialog and toasts. It leaves out extra/data_table, since a round's few answers are a color key and not a table; shortcuts, since the buttons and sliders already take the keyboard, and the picture's keys are held down and aren't commands; extra/sortable, since the winds aren't put in order by dragging; and tooltips, since one hint says what's needed without covering the ice. Only a damaged link gets a toast, and a trial's news stays in the panel, beside its link.
