# Rime on the Summit

Rime is the ice that freezing fog leaves, and it surprises hikers by growing *into* the wind. This page lets you see why. It shows a mountain top from the side, with a few thousand droplets blowing over it. Each droplet freezes on the first thing that it brushes, and the white feathers come from that alone.

To run it, type this in the project's folder, and open http://127.0.0.1:8080 in a browser that has WebGPU.

    stet run

## How to play

**Grow rime.** The page opens in Grow, where the wind wanders by itself until you take over. Drag around the mast to swing the wind, and use the sliders to make the fog wetter or its droplets heavier. Choose a tool to put up a mast, a fence, a sign or a hut, or to draw any shape in wire, and watch each one shelter what's behind it. Choose Sunrise to see your work, or Thaw to melt it.

**Read it.** Choose Guess, and cloud hides the summit while a few winds grow a sculpture in secret. In the morning, look at which way the white feathers point. Drag the arrow to that side, and choose "It blew from here". The page uncovers the nearest wind, colors its ice and scores your guess. Go on until no white ice is left.

**Send a night to a friend.** In Grow, choose "Set a night", and aim two to four winds at your summit. Choose "Try it" to grow their ice. If it leaves enough to read, you get a link, which grows the same ice for your friend and asks them for your winds. They have to be able to reach the page, so to send one beyond your own computer, run `stet release` and serve site/dist/ at the top of a web site first.

Here's a night to try on a page that you've just opened:

1. Choose "Set a night". Its two winds are "west, 30° up" and "east, 45° up".
2. Choose "Try it". After a few seconds the page says "Your friend will be asked for 2 winds."
3. Choose "Copy link", open the link in a new tab, and wait for the cloud to lift.
4. Move the slider "Your guess" to "west, 30° up", and choose "It blew from here". Do the same for "east, 45° up". The page says "200 of 200 points".

## What's proved, in brief

Stet's compiler proves these for every input:
- Every droplet either freezes once or leaves the scene, and no fog gets into a place that's sealed off.
- A round asks only about winds that left a visible layer. Its answer is the wind that the fog was given, and the game's report names no wind before it's guessed.
- A link reads back as the pieces, winds and fog that its setter tried. One that's cut short after its `#`, or has one character changed there, is found to be damaged.
- Setting a night leaves your summit and your game alone, and a friend's night leaves your game alone.

The rest is only tested. That includes that the feathers point into their wind, that a friend's ice ends up the same as yours, where a press lands, and all that the page says and draws. Nothing checks that a night which you set can be read.

    stet prove    # proves the claims
    stet test     # runs the tests, which takes some minutes, since many need Chromium

## The exact rules

Each rule is given once, as proved or as only tested. Nothing is proved about a call that panics. The counters, and some indexes that are mostly into the barbs, are checked as the page runs.

The scene is 720 by 540 *cells*, and moves on by 60 *ticks* a second. A frozen droplet is a *crystal*, which is drawn as a *barb*. The *middle* of the scene goes from cell (240, 120) to (480, 350).

### Every droplet either freezes once or leaves the scene

Proved, in droplet.stet, storm.stet and scene.stet:
- The droplets that have come in always equal those aloft, those that left and those that froze. A tick flies each droplet once, and counts it by how that ended. One leaves only at the edge.
- Each frozen droplet makes one crystal, in a cell of its own. The exception is a droplet whose cell is filled while it's there, which freezes into what filled it. Ice that melts or falls stays counted.
- Each tick of a scene uses up some of every droplet's time, and it has at most 1,440 ticks, which is 24 seconds. To make that so, one that's still there after 15 seconds sinks. Dry air brings no droplets, and so it clears.
- Building, removing, chipping, snapping and melting leave every droplet and its count as they were.

Only tested: that the page's frames go on calling for ticks, and that wet air brings any droplets.

### Ice gathers only on surfaces that the wind can reach

Proved, in those files, summit.stet, exposure.stet and studio.stet:
- The wind brings droplets in only through open air at the edge of the scene. Only a tick makes ice.
- While a place is sealed off and has no fog in it, no tick or puff brings a droplet or new ice there. Fog that was already inside when it was sealed can still freeze.
- A new crystal forms within four cells, across and down, of where a droplet began that tick. So none forms in an open lee that no droplet comes near.
- Every crystal touches rock, something built, or older ice.
- Filling or emptying some cells changes just those, and the ice that loses its hold. A crystal falls if, and only if, it was displaced or its support has gone.
- All the cells of a piece that you put up stop the fog. Removing a piece opens no hole in the rock or in a piece that's left, and the wind, chipping, snapping and melting change nothing but ice.

Only tested:
- Which cells a drag, a piece or a tool picks out. That includes that a closed loop of wire is sealed off, which is tried on generated loops. So are the gaps in a mast or a fence, though only a mast's are tested.
- The rock and the pieces that a scene begins with stop the fog, as on the opening summit or in a friend's night.
- One post shelters the next, and fine droplets slip around a board but not a wire.
- A feather that's chipped at its root all falls, and one that reaches the edge of the scene snaps.

### Grow

Proved, in compass.stet, controls.stet, studio.stet, world.stet and app.stet:
- The wind is never more than 30° below the horizon.
- A piece that's let go is put up if, and only if, one of its cells is both out of the rock and at least 10 rows above the one given as the window's bottom. Otherwise letting go changes no piece, ice, control or trial.
- Putting up a piece while Automatic is on switches it off and brings the night back. It changes no other control, so the wind stays where it was, and it changes none at all if Automatic was off.
- With Automatic off, time alone never switches it on, moves the wind or begins a thaw, and no ice melts outside a thaw. No drag begins a thaw or switches Automatic on.
- The page starts over only after the person has said yes to a dialog.

Only tested:
- With Automatic on, the wind wanders, and each night ends in a sunrise and a thaw. Steering switches Automatic off and brings the night back.
- A click with Remove takes away the newest piece there, and a sweep takes more. Chip, Remove and a canceled piece leave Automatic and the hour alone.
- Start over brings back the opening summit and the controls as they began, but for the winds that you've set. It keeps your game, and keeps a trial if the pieces are the same.
- Which row the window ends in, and what each tool, slider, hour button and the switch does.

### Puff

Puff lets out a little fog where you press.

Proved, in storm.stet, studio.stet, world.stet and app.stet:
- A press with Puff in Grow gives one puff. Holding, dragging and letting go give none, and no secret night or trial has one.
- A puff makes at most 100 droplets, and the count goes up by just those. Of those that it scatters, it makes each one that has a way through open air to the edge of the scene, and none in rock, a piece, ice or a place that's sealed off.
- A puff that makes any droplets switches Automatic off and brings the night back, and changes no other control. One that makes none changes nothing in Grow.
- A puff changes neither game, and withdraws no trial.

Only tested:
- The page sends one press each time that the pointer or Space goes down.
- The rest of a click or a drag with Puff leaves the wind, the pieces and any trial alone. The last two rules above are proved only for the moment of pressing.
- A puff scatters 100 droplets over a round patch that reaches 12 cells, at any wetness, less those that fall outside the scene. They can be seen, and set off with the wind.
- From then on they're ordinary fog, and where they end up is tested in a few cases. The finest follow a wind that's swung, though the heaviest don't turn back.

### A round asks only about winds that left a visible layer, and its answer is the wind that really blew

Proved, in riddles.stet, puzzle.stet, controls.stet, world.stet, night.stet, round.stet, scene.stet and game.stet:
- A night, whether it's a usual one or a friend's, has two to four winds, so there's a color for each layer. They're at least 40° apart. Neither they nor a guess are ever below the horizon.
- The winds blow in turn. Each begins in clear air, and has wet weather for all of its time. It ends within 1,440 ticks of that, so every night ends.
- A wind gets a layer, and so is asked about, if and only if it left at least 500 crystals in the middle. The layer is all of that wind's ice and no other's, and is never lost.
- The wind that an answer names is the one that was given to the code that brought in its layer's droplets and steered them. Until it sinks, a droplet that stays aloft moves just as it's steered.
- The barbs that the picture is given are the crystals, one each and in the same order.
- Only a guess uncovers a wind, and it changes no ice. It uncovers the hidden wind that's nearest to the player's arrow, so the order of the winds isn't asked. Feathers on opposite sides wouldn't show it.
- A guess that repeats the round's last is ignored, so the arrow has to move, and a double click never costs two questions. No layer is uncovered twice, and a round is solved only when all have been.
- A guess scores 100 just when it's within 5°, and nothing just when it's 30° out or more.

The proof stops where the floats begin, so these are only tested:
- A wind's number becomes the right direction. For all 360 winds, arriving droplets and those steered in open air head within 12° of it, and within 1° on average. In four sample nights, the fog that made each layer moved within 2° of its answer.
- The ice of a usual night shows its wind. In eight sample rounds, each layer's shape and its drawn barbs both point within 15° of its answer. In 32 more, the barbs are less than 20° out, so following them uncovers the right layer. A barb leans partly by the wind that its crystal records, while the shape comes from the droplets alone. These tests measure the barbs, and not the picture's pixels.
- A window shows the middle, a usual round has at least two questions, and the score adds up.

### Ice is white just when its wind is still to be guessed

Proved, in spans.stet, game.stet and draw/picture.stet:
- The barbs that a round's picture picks to draw white are those of the layers that haven't been uncovered, and no others.
- Those that it picks to draw gray are all that are in no layer, in a solved round and a replay too. None of them gets a layer's color.
- The report says that there's gray ice if, and only if, some is on show, and so never before morning.

Only tested:
- The shaders then draw them white and gray. Layers are colored blue, pink, green and yellow as they're uncovered, and those colors are far apart.
- In a usual night the panel says that gray ice is from a gust. In a friend's it never speaks of a gust, since the wind may have been a long one.

### The page tells nothing of a wind before it's guessed

A game's round is private, so the compiler lets the page have only its phase, report, sculpture and barbs, and which barbs aren't asked about. Proved, in game.stet:
- Two games that are equally far along, with the same answers so far and as many layers, give the same report whatever their hidden winds are. From morning on, the report also tells whether there's gray ice.
- No barb is given out before morning, and all of them are while there's a wind to guess.

The report does tell how many winds there are. Its progress bar also moves on when a wind's last droplet has gone, which takes about 170 ticks for a wind from overhead and 250 for a level one. Those 80 ticks pass in a few frames. It moves faster through a short wind than a long one.

Only tested: all of the screen's text before and after a guess, and that the picture is given no fog, and no arrow or color for a wind that's hidden or isn't asked about.

### Setting a night

A *trial* is the night that "Try it" grows, in fresh fog that's as thick as any secret night's.

Proved, in forecast.stet, planner.stet, trial.stet, world.stet and draw/picture.stet:
- While a night is being set, time, drags, "Try it" and "Back" change nothing in Grow or in either game, and none of their controls. "Set a night" itself changes neither Grow's scene nor a game.
- A press that's found to be on an arrow chooses that wind. The rest of that press moves no wind and withdraws no trial, until the pointer is said to have strayed. Any other drag aims the chosen wind, which stops at the horizon.
- Any trial is always of the present winds and pieces, so changing either withdraws it and its link.
- A trial is refused if, and only if, two of its winds are less than 40° apart or its link wouldn't fit. It gives out its link just when its night is over and has two layers or more.
- Its morning picks longer winds as its advice just when a wind with no layer is under 10 seconds, and picks the middle's outline just when some wind has no layer.

Only tested:
- The pieces are shown bare of ice, and the winds are listed in the order that they'll blow. A wind can be chosen by its tab, and the sliders set its direction and its 1 to 10 seconds. Those and the buttons change just the winds. A new wind blows last, for 8 seconds, from where there's most room.
- Which arrow a press is on. The pointer or the crosshair strays once it has been more than 10 pixels from where it went down. A press off the arrows aims at once.
- A refusal names the first two winds that are too close, even if the summit wouldn't fit either.
- A trial waits while you're away, as a usual night does, and a second "Try it" doesn't start it over while it grows.
- In the morning each layer has its color and arrow, in the order that they blew, and the other ice is gray. A wind that isn't asked about is marked "too little in the middle", and the outline is drawn around the middle. That wind has no arrow, but can still be pressed where that was.
- The page's messages, which advise longer winds only when there's no link, and copying the link.

### A link plays the night that its setter tried, or none

Proved, in studio.stet, puzzle.stet, link.stet, trial.stet and world.stet:
- Each of Grow's pieces has a sketch, which is the points that it was drawn through, and is just what that sketch lays out.
- A link has at most 4,000 characters, counting the page's address, and reads back as exactly the sketches, winds and fog that it was made from. The trial and the friend's round begin as the same night, with those winds.
- No link is played that's longer than that, breaks a limit on a night's winds, or has one that isn't 1 to 10 whole seconds long. No friend's morning has fewer than two winds to guess.
- A link is found to be damaged if the part after its `#` is cut short but not gone, or has any one character changed. Whatever begins with "night" there, in small letters or capitals, is either played or found to be damaged. A damaged link plays no night.

Only tested:
- The night has all of the link's pieces in it, seen or not. The two nights, having begun alike, end with the same ice, crystal for crystal, at other frame rates and after other play.
- Links that you've sent still work after their trial is withdrawn.
- Each piece has to be drawn through points that a drag in Grow can reach, which is two points for all but a wire. A link that breaks this or another limit is refused at once, and one with too few winds to ask about is refused in the morning.
- A character that's dropped, added or swapped with the next is noticed, even in the word "night". A damaged link gets "This link is damaged", and the page opens in Grow. Any other address opens Grow with no message, even a link that has lost all that follows its `#`.
- Twenty pieces fit, with wire among them that totals twice the scene's width, if the page's address has up to 700 characters. The heaviest links and forged ones open without a hang or a panic.

### A friend's night

A link opens in Guess, as a round like any other.

Proved, in world.stet and app.stet:
- Opening and playing it changes nothing in the usual game, and it has no points from any other night. The two do share the arrow that guesses.
- The page builds on a friend's summit only after the person has said yes to a dialog.

Only tested:
- A reload plays it afresh, and it has no outline.
- Once it's solved, "Play the usual nights" goes to the ordinary game. "Build on this summit" gives Grow its pieces, with no ice, at night and with Automatic off. Either takes the night out of the address, and the browser's Back brings it back.

### The pointer and the keyboard

Proved, in compass.stet: in every mode, a wind that's asked for past a limit gives the nearer one, and straight below gives the east one.

Only tested:
- The direction that a drag asks for, which is taken to the nearest degree, and the sliders' ends.
- A double click on a button that goes away counts once. When a click or tap removes a button, moves it or covers it with a question, a second press at that spot within half a second does nothing, even if it goes on to drag. The spot reaches 10 pixels for a mouse, and 24 for a finger or a pen, though no test has a pen. Other presses still work, and a button that stays takes both clicks.
- Each tool works by the keyboard too. Tab to the picture, and the arrow keys move a crosshair by 8 pixels, or by one with Shift. Space presses there, so hold it to drag, and Escape cancels a piece that's being drawn.

### The picture and the panels

These are only tested:
- The picture has the sky, mountain, buildings, fog, a puff, ice, falling ice, arrows, cloud, colored layers, gray ice and a sign's paint. A barb is several cells long, so either end of it may overhang a shelter.
- At several sizes of window, the panel is clear of the wind's arrow and of the ice that's asked about, and the hint is clear of every arrow. The answers and the controls for four winds have room, the tools fit, and the chosen one is named.

The stars, aurora, glints and droplets' streaks have only been looked at. The page has only been run in Chromium, on a software GPU, so its frame rate on a real one isn't known.

## Limits

- A reload keeps nothing. It loses the pieces, the winds that you've set and the score, with no warning.
- Where a wind grazes a long, flat piece in a friend's night, its feathers can point 30° away from it, and following them then scores nothing.
- About 125 pieces with no wire fit in a link. The slowest summit that fits holds the page up for about a second as it opens.
- A link hides its winds from a reader, but not from a programmer.
- A link holds how to grow its ice, and not the ice. So a later change to the pieces or the fog would change the nights that have been sent. link.tests keeps two, to catch that.
- The panel, or resizing the window, can still hide a piece.
- In a window that's 300 pixels high or less, the panel can cover the bottom of the ice that a round asks about. On small phones, such as 640 by 360 or 360 by 600, it can also cover ice in a trial or a solved night.
- A quick sweep with Remove can skip a piece.

## The code

It's all in site/src. No files import each other in a cycle, so you can read it from the bottom up, in this order.

| Part | Files |
|-|-|
| Measures | grid.stet, compass.stet and spans.stet have cells, bearings and runs of crystals. limits.stet has a night's limits. camera.stet has what a window shows, and ring.stet has the ring's size and where its arrows can be pressed. |
| What's built | ground.stet, beam.stet, pieces.stet and sketch.stet. |
| Fog and ice | summit.stet, droplet.stet, exposure.stet and storm.stet keep the first two rules, in whole numbers. air.stet and weather.stet propose where each droplet starts and goes, and can't break them. plumage.stet has the barbs, and scene.stet puts it all together. |
| Nights | night.stet grows one, for a game and a trial alike. riddles.stet makes up the usual ones, and round.stet takes the guesses. puzzle.stet has one that a person set, forecast.stet its winds as they're being set, link.stet its link, and trial.stet its trial. A link's layout is recorded in saved/. |
| The modes | controls.stet has what a person can set and do. studio.stet is Grow, with wandering.stet for Automatic. game.stet is Guess, and planner.stet is Set a night. |
| The world | world.stet holds the three modes. `World.follow` passes what the pointer does to the one that's showing, and `World.obey` carries out the buttons' orders. |
| The page | draw/ has the shaders, starting from picture.stet. page/ has the input and the panels, and app.stet lays them out. |

A file's tests are beside it, and page/helpers.tests has what the page's tests share. draw/on_screen.tests reads the picture's pixels, and app.tests has what spans the modes, including the example above. Spec functions, the numbers in claims and the tests' own models repeat some of the code on purpose, so that one slip can't change both.

The page uses Stet's look, tabs, icons, dialog and toasts. It leaves out extra/data_table, since a round's few answers are a color key and not a table; shortcuts, since the buttons and sliders already take the keyboard, and the picture's keys are held down and aren't commands; extra/sortable, since the winds aren't put in order by dragging; and tooltips, since one hint says what's needed without covering the ice. Only a damaged link gets a toast, and a trial's news stays in the panel, beside its link.
