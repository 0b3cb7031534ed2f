# Sideways Down the Slip

This is a game about launching ships sideways into a narrow river. You draw a ship's cross section, stow her ballast and knock away the blocks. She slides down, tips off the edge and shoulders aside 5,000 specks of water, whose pushing is all that holds her up. Your aim is to fill six orders with ships that float clear without rolling too far, and to earn three stars for each.

## Run it and launch a ship
Run this at the top of the project, and open http://127.0.0.1:8080 in a browser that has WebGPU.

    stet run

1. The tug is on the slip. Press **Knock away the blocks**. After about 18 seconds the page says "A good launch!", with a worst roll of 37.6°, a wet mark of 3.42 m on the far bank, and 49 specks aboard.
2. Choose **Ferry**, and launch her too. She capsizes. Only the tug and the yacht can go as they are, and the rest capsize or sink until you mend them.
3. Press **Back to the slip**, and pick up **Draw hull**. The board's squares are half a meter wide. In one stroke, go 4 m along the foot of the board from the center line, and then up to a point that's 5 m out and 2 m high. Mirror draws her other side.
4. Launch her again. She's passed with 7.19 t of iron, and earns all three stars.

The other tools drag her corners, add walls and weights, cut openings and rub things out. L launches her or brings her back, Escape puts down the tool, and Ctrl+Z and Ctrl+Shift+Z undo and redo. The tools need a pointer, as splashing does, so the keys alone can fill only the tug and the yacht.

## What's proved and what's only tested
These commands check it all. The second takes about a quarter of an hour.

    stet prove --thorough
    stet test --thorough --scripts

**These things are proved.**
- There are always 5,000 specks, and each is counted once. On the ship's chart, water passes no steel but by the pump, enters only by an opening, and is stopped by nothing else.
- A ship is passed just when her readings meet the rule. Her verdict comes in time and is final, and her wet mark, any reason for failure and her later report agree with her readings.
- Only a ship that meets her order's terms is launched, only her own readings are judged, and nothing can meddle before the verdict.
- During a visit, ticks and stars are given just when they're earned, and a best gives way only to a better one.
- A save writes only its own design, tick or best. A best is saved just if the browser is found to hold none as good, and is read back only if it's that order's and meets its terms.
- The pump waits for the verdict, keeps its pace, takes the lowest speck that's counted as aboard, and stops by itself just when she's dry.
- Setting a drawn hull on the cradle keeps her shape, and centers her.

**The rest is only tested.** That includes what those proofs rest on:
- They trust the physics for its readings, for where each speck is, and for her weight. Tests compare her draft with Archimedes, and the chart and the tally with a separate survey of the drawing, which is what shows that a wall as drawn holds water.
- They take their times and limits from the code, and don't show that those are the ones given here.
- They say nothing of what the page shows or which button does what. Tests play it, read its pixels, and try five sizes of phone.
- They cover what a save may write. That work is saved at once and comes back whole, after a reload or another tab's launch, is only tested.

It's also only tested that the same ship gets the same launch, that a trial starts from a calm river, when a failure is given, and that every order can have three stars. So are the forecast and the drawing tools, which are tried on random ships. Two things are checked as the program runs: that a new ship is dry, and that the pump sets each speck down outside her. The spray, umbrellas, fish and gulls have only been looked at, and the page has only been run on a software GPU.

## The rules
The world moves in *steps*, 60 to a second. Each step gives a *reading*: her roll, the water aboard, the height of the wave, and whether she's on the slip, aground, under or clear. Her *trial* is the time from the blocks to the verdict.

### What must always hold
- **The water in the basin, aboard and ashore always totals 5,000 specks.** A speck is aboard if it's in the hold, or else ashore if it's over land, or else in the basin. One that's still in an opening isn't aboard.
- **Water enters the hull only through openings,** and a walled compartment only through an opening in that compartment. So one that has no opening stays dry.
- **A launch succeeds only if she floats clear and stays within the marked tilt,** on both sides, and has taken no new water for ten seconds.
- **The same ship for the same order always gets the same launch,** before or after a reload, however she was drawn. It makes no difference where her outline begins, which way it runs, or whether it has corners on a straight plate. Nor does the order in which she was fitted out, or whether a wall was drawn in pieces, over another or past her shell.
- **An order is ticked only by a successful launch of that order,** on this visit or an earlier one, and then keeps its tick.
- **A star is given just when a passed launch kept that limit.**
- **Each order keeps its best passed launch,** which gives way only to a better one, in any tab, on any visit. Launch its design again, and it earns the same figures and stars.

### The orders
She can be launched just if she's within her order's beam and has enough openings. She may be launched over any star's limit, and whatever the forecast says.

| Order | Marked tilt | Greatest beam | Least openings | Iron star | Wet mark star | Third star |
|-|-|-|-|-|-|-|
| Tug | 45° | 10 m | 2 | 7.00 t | 2.90 m | no speck aboard |
| Ferry | 40° | 10 m | 0 | 8.00 t | 3.50 m | worst roll 27.0° |
| Coal barge | 35° | 10 m | 6 | 7.50 t | 4.60 m | 60 specks aboard |
| Crane ship | 35° | 11 m | 0 | 10.50 t | 4.20 m | worst roll 28.0° |
| Lightship | 32° | 8 m | 1 | 8.00 t | 2.60 m | no speck aboard |
| Yacht | 60° | 12 m | 0 | 7.00 t | 2.00 m | worst roll 21.0° |

"Next ship" goes to the first unticked order, or else to the first other order with fewer than three stars, if there is one.

### Drawing her
- **Draw hull makes the same ship of the same outline, wherever on the board it's drawn.** Its corners go to the nearest pegs. She's then lowered to the foot of the board and centered on the cradle, with any odd half meter on the yard's side. With Mirror on, the reflection is part of her outline, so her width goes by how far from the center line she's drawn. The old hull's walls go.
- **Reshape drags a corner, even one on a straight plate, or pulls a new one out of a plate.** A hull that it moves off center stays there, and so does one that was saved so. With no tool in hand, a click in her hold picks it up.
- **Reshape waits for a drag.** It changes nothing, and leaves nothing to undo, until the pointer has moved more than three pixels from where it was pressed. The view's zooming is no drag.
- **With Mirror on, Reshape gives the far side the same change as the side that's pulled,** so a symmetric ship's hull and openings stay symmetric. A corner that's new on one side is new on the other, and one on the center line stays on it.
- **Each order keeps its own steps to undo.** Reset brings back her first design, and leaves her tick and her best. A stroke that's cut short by Escape or a launch changes nothing.
- **The forecast shows her waterline and her center of gravity as you work,** as they'd be for a dry ship. It says "Open below the waterline" if any part of an opening is below that line, whatever walls she has. "Too heavy to float" comes first. It ignores the thickness of her plates, so a ship that it calls too heavy may just float.

### Her openings
Each has an arrow where water can get in. An opening is placed by a peg, so it goes as near to its place as one will put it. Two that come within 0.9 m *crowd* each other, and when her hull changes, those with least far to go have first choice.
- **Draw hull puts each opening in the top of the new hull,** as far from the center line as it was. It's dropped if there's no hull there, or if it would crowd another.
- **Reshape never moves an opening to another plate.** It keeps to the plate that it was cut in, or to its part of one that's given a new corner. It may stand aside by a peg to make room, and is dropped only if it would still crowd another.
- It keeps its distance from the end of its plate that stays still, or from the middle of a deck whose ends both move. A plate that's too short for that pushes it into the corner, and one that's in a corner goes where the corner goes. A corner that only slides along a straight plate disturbs none.
- Twin openings that would crowd each other become one on the center line if their plate reaches it nearby, and otherwise both are dropped.
- So a corner that's pulled far out and put back can leave an opening elsewhere on its plate, or lose one, and she's then another ship. Undo brings her back exactly.

### The water
- **The program keeps a *chart* of the ship, in 10 cm cells.** At every step, each speck's move is followed across it, in a straight line from the middle of its old cell to the middle of its new one. A line that just grazes a corner is taken to pass on one side.
- Only steel stops a speck, or the shell where it has no opening. One that's stopped is put back in the last cell that it reached, so none ends in steel.
- **The wet mark is the highest that the wave reached on the far bank during her trial.** A band is painted there at the order's limit. Spray doesn't count, so specks can be thrown over a bank whose mark is a meter below its crest.
- You can splash in the river, except during a trial.

### Her trial
- **Every launch starts from a calm river,** and may be watched in slow motion. The page traces her roll, with the last launch's trace behind it. Her order and her design can't change without ending the launch.
- **A trial lasts 18 seconds, or up to 45 if she's still bumping or filling.** From 18 seconds on, she's passed as soon as she has been clear for three seconds and has taken no new water for ten, unless she has ever rolled past her mark. One that isn't afloat is judged once she has lain the same way for three seconds, with no water rising in her. A verdict is final, so a ship that's under then has failed, even if she comes up later.
- **To float clear** is to be off the cradle, touching no ground, with a meter of water under her and some of her hull above the river. With less than a meter she's aground, even if she's really afloat, since specks that are caught under a hull jam and bear her up to 0.8 m off the bed.
- **New water** is more than three specks above the most that she had aboard before those ten seconds, at any moment of them. So water that sloshes out and back in is no leak.
- **A failure is given its true reason.** She "rolled too far" just if she passed the mark, as one that rolls right round does. Otherwise she "never left the slip" or "sank" just if her last reading says so, and is "still filling" just if she's clear at 45 seconds with new water in the last ten. She's called aground only if she was so in the last three seconds. If she has no new water but is still bobbing under, she "never stayed afloat".
- **A passed ship keeps her good report only while she's clear and within her mark.** That goes by how she lies now, however many turns she has made. Otherwise it says that she has since sunk, rolled too far or run aground. A splash can upset a sound ship, so the good report comes back once she has been sound for three seconds. One that has gone under is said to have sunk until then.

### Stars and best ships
- **Figures run from the blocks to the verdict, and are then fixed.** They're judged as they're shown, and one that equals its limit keeps it. Iron is what her shell, walls and weights weigh, without her upper works, to the nearest 0.01 t. Specks aboard are the most that she had at any moment.
- **A star shows as lost as soon as its figure is over the limit,** and all three do as soon as she's past her marked tilt or has failed. A star that's lost or earned stays so for that launch.
- **More stars is better, and then less iron.** In a tie the earlier launch stays. Stars from different launches don't add up.
- A passed launch is compared with the saved best too. So one that another tab has already beaten or matched isn't called a new best, and the other tab's is shown.
- "Best ship" brings the best's design back, as one step to undo. It's disabled if there's no best, or if that ship is already on the slip, however she was drawn.

### The pump
- **It takes only water that's aboard, at 20 specks a second,** and no switching of it can make it take more. Slow motion slows it too. It takes the lowest first, as she lies, from any compartment, and throws them over her side toward the far bank. So it's the one way for a speck to pass her steel, and it only leads out. Every ship has it, and it's no part of her design or her weight.
- **It can't be started until her verdict,** whether that passes or fails her, or her design alone wouldn't decide her launch. So it can never save a launch, and it changes no verdict, tick, star or best. Its button is disabled until then, and says "After verdict" if she's wet. It's also disabled while she's dry.
- One press of "Pump her out" starts it, and another stops it. It stops by itself when she's dry, and stays off if more water comes in. Going back to the slip, taking another order or reloading stops it.

### Saved work
- **Each order's design, tick and best, and which order is in hand, are kept in this browser as soon as they change.** A reload puts her on the slip, with Mirror on, nothing to undo and no earlier trace. A launch that had no verdict earns nothing. An order that has a tick but no best has no stars until she's passed again.
- **What's spoiled is dropped, and the rest stands.** The page says so once. A saved design that can't be read, or whose outline is no hull, gives way to its order's first design. A saved best is dropped if it can't be read, is another order's, breaks its order's beam or openings, has iron that isn't its design's, or has a roll past the marked tilt.
- **A tab saves only what's changed in it,** and reads what's saved only as it opens, but for an order's best when she's passed. So two tabs don't wipe out each other's work on different orders, or disturb each other's launches, and each sees the other's work after a reload.
- **If the browser won't save, the page goes on working.** It says that work isn't being kept, but only once in that visit, for ten seconds. A save that failed isn't tried again, so a tick that's earned then is gone after a reload.

## Limits
- **A ship can be passed and then sink,** even with the pump on, and she keeps her verdict, her tick and her stars. No trial can see for ever ahead, and a leak of up to three specks in ten seconds, or one that pauses for that long, gets through. A yacht with one opening in her side can be passed, and be under at 75 seconds.
- **A dry ship that floats awash is told that she sank,** if there's so much as a film of water over all of her hull.
- **A second tab can wipe out a design, with no warning.** If two tabs change the same order's design, or the order in hand, the later change is the one that's kept. A browser has no lock on its storage, so if two pass the same order within a few milliseconds, the worse ship may be the one that's saved.
- **Reset and then a reload loses a design for good,** unless it's her order's best, since Reset doesn't ask. A browser that's killed may also lose its last minute of saves.
- **What's written into storage by hand is believed,** if it's a tick, a wet mark, a roll or a count of specks, since only a launch could check it.
- **Reshape may pull the further of two plates.** Where two are in reach of a press, it pulls the first in her outline.
- **Erase slows as a stroke goes on.** On a yacht with nine walls, a move took 17 ms at first, and 55 ms after 600 of them.
- **A phone 320 pixels wide is too narrow for the board.** Erase runs off the edge, and the forecast covers the top row. From 360 up, at the sizes that are tested, no panel or notice covers the buttons, the board, or the place where a passed hull floats. A mast may reach behind a panel, and in a short window so may a ship that's on the bed.

## Liberties
There's no air, so an upturned hull with an opening fills. The weights, the upper works and the cradle are further along the ship than the cut, so water passes them by, and a capsized ship's mast goes through the bed. The pump is only drawn while it works. Its hose passes through her walls and always reaches the air, even from the bed, and its jet doesn't push her. Two ropes gently haul her to midstream.

## The code
It's all in site/src. Start with physics/launch.stet, which runs as Wasm, and scene/picture.stet. A module's tests are beside it.

| Where | What |
|-|-|
| rules/ | The chart, the ledger of water, the trial, its stars, the best launch, the pump's pace, the order book and what's saved of it, with their claims |
| design/ | A design and its parts, the tools and the changes that they make, and the orders |
| physics/ | The water, the ground, the ship and her pump's hose |
| world.stet | Keeps the ship in step with the order book, and gives her trial its readings |
| geometry.stet, tolerances.stet | Lines and polygons, and how near is near enough |
| scene/ | The shaders, and the shapes that everything is drawn from |
| page/ | The page's state, its clock, its controls and its gauges |
| page_tests/ | The tests that play the page, with a file for each subject, and their helpers |

The page uses Stet's look, icons, tabs, toasts, shortcuts and extra/undo. It leaves out extra/data_table, since the tally is four figures and the limits are three, with nothing to sort, and dialogs and tooltips, since a verdict shouldn't cover the ship and each tool's hint has to show on a touch screen too. It saves through Storage, and not storage's slots, which would bring in another tab's changes as they're made.
