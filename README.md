# Sideways Down the Slip

A shipyard on a narrow river, drawn in the browser by WebGPU. Draw a ship's cross section, stow her ballast and knock away the blocks. She slides down, tips off the edge and shoulders aside 5,000 specks of water, whose pushing is all that holds her up. The page traces her roll, counts the water, and leaves a wet mark where the wave climbed the far bank, beside a band that's painted at the order's limit.

    stet run    # serves it at http://127.0.0.1:8080

## What you can do
- **Take one of six orders.** Each has a marked tilt, a greatest beam, and perhaps some openings that she must have. The tug and the yacht can go as they are. The other first designs capsize or sink until you mend them.
- **Draw a hull** in one stroke, or drag its corners. Add inner walls and weights, and cut openings, each of which has an arrow where water can get in. The blueprint shows her waterline and her center of gravity as you work.
- **Launch her,** in slow motion if you like. Every launch starts from a calm river, and the last one's trace stays behind the new one, so you can see what a change did.
- **Earn three stars for each order,** by sparing iron, keeping the wave low, and keeping her dry or steady. Each order keeps its best ship, which you can bring back.
- **Pump her out,** once she has her verdict, and watch her rise and right herself.
- **Splash in the river,** except while a launch is being judged.

L launches her or brings her back, Escape puts down the tool, and Ctrl+Z and Ctrl+Shift+Z undo and redo. Each order keeps its own steps to undo until the page is reloaded. The tools need a pointer, as splashing does, so the keys alone can fill only the tug and the yacht.

## The rules
The world moves in *steps*, 60 to a second. Each step gives a *reading*: her roll, the water aboard, the height of the wave, and whether she's on the slip, aground, under or clear. Her *trial* is the time from the blocks to the verdict.

Each rule says what's proved of it. The proofs all leave out four things, which are only tested:
- **The readings.** The proofs judge what the physics reports, and don't show that it's true. So it's only tested that a ship lying on the bed isn't read as clear.
- **The numbers.** The proofs take the times and limits from the code. They don't show that those are the ones given here, or that the page takes 60 steps a second.
- **The page.** Nothing is proved of what it shows, or of which button does what.
- **Getting saved work back.** The proofs cover what a save may write. They don't show that work is saved as soon as it changes, that the page opens with all of it, or that only what's spoiled is deleted then.

**The same ship for the same order always gets the same launch, however she was drawn, and before or after a reload.** It makes no difference where her outline begins, which way it runs, or whether it has corners on a straight plate, which can still be dragged. Nor does the order in which she was fitted out, or whether a wall was drawn in pieces, over another or past her shell.
- Only tested: random ships are redrawn in all those ways, and all that a launch is built from has to agree in every digit. Random designs are saved, and have to come back just as they were.

**Draw hull makes the same ship of the same outline, wherever on the board it's drawn.** Its corners go to the nearest pegs, and she's then centered on the cradle, with any odd half meter on the yard's side. With Mirror on, the reflection is part of her outline, so her width goes by how far from the center line she's drawn. A hull that's moved off center with Reshape stays there, and so does one that was saved so.
- Proved: setting her on the cradle keeps her shape, puts her keel at the foot of the board, and has her reach as far toward the yard as toward the river, or half a meter further.
- Only tested: turning a stroke into corners. Random outlines are drawn all over the board, on the pegs and between them.

**Reshape changes nothing, and leaves nothing to undo, until the pointer has moved more than three pixels from where it was pressed.** The view's zooming is no drag. With no tool in hand, a click in her hold picks up Reshape.
- Only tested: presses are made at random beside her shell, while the view zooms.

**Reshape never moves an opening to another plate.** It keeps to the plate that it was cut in, or to its part of one that's given a new corner, and is dropped only if it would crowd another, by coming within 0.9 m of it.
- An opening keeps its distance from the end of its plate that stays still, or from the middle of a deck whose ends both move. A plate that's too short for that pushes it into the corner, and one that's in a corner goes where the corner goes. A corner that only slides along a straight plate disturbs none.
- It may stand aside by a peg to make room, and the openings with least far to go have first choice. So a corner that's pulled far out and put back can leave an opening elsewhere on its plate, or lose one, and she's then another ship. Undo brings her back exactly.
- Only tested: random hulls full of openings are reshaped, and each opening is followed, alone and among the others.

**Draw hull puts each opening in the top of the new hull, as far from the center line as it was.** It's dropped if there's no hull there, or if it would crowd one that had less far to go. An opening is placed by a peg, so it goes as near as one will put it.
- Only tested: random ships are given random new hulls.

**With Mirror on, Reshape gives the far side the same change as the side that's pulled,** so a symmetric ship's hull and openings stay symmetric. A corner that's new on one side is new on the other, and one on the center line stays on it. Twin openings that would crowd each other become one on the center line if their plate reaches it nearby, and otherwise both are dropped.
- Only tested: random symmetric ships are pulled at random, and every plate of every first design is pulled with the mirror and without.

**The water in the basin, aboard and ashore always totals 5,000 specks.**
- Proved: there are always 5,000 specks, and the tally counts each just once. After every step, a speck is counted by where it is: aboard if it's in the hold, or else ashore if it's over land, or else in the basin. One that's still in an opening isn't aboard.
- Only tested: the sums that say where a point is on the ship, and whether it's over land. The tally is compared with a count of where the specks really lie, for random ships at any angle and at every step of four launches.
- Checked at run time: that a new ship has no water in her.

**Water enters the hull only through openings.** The program keeps a *chart* of the ship, in 10 cm cells. At every step, each speck's move is followed across it, in a straight line from the middle of its old cell to the middle of its new one. A speck that's stopped is put back in the last cell that it reached. A line that just grazes a corner is taken to pass on one side.
- Proved, on the chart:
  - A speck never ends in steel, and only the pump can take one through it.
  - It gets into the hold only through an opening that's on its line, and into a walled compartment only through an opening in that compartment.
  - A ship or a compartment that has no opening stays dry.
  - Nothing stops a speck but steel, or the shell where it has no opening.
- Only tested: that the chart matches the drawing, and so that a wall as drawn makes a compartment on the chart. Every cell is compared with a separate survey of the drawing, for random hulls with notches, walls and openings. Charts are flooded against walls at any angle, and five launches watch the real specks behind a wall.

**A launch succeeds only if she floats clear and stays within the marked tilt.** A trial lasts 18 seconds, or up to 45 if she's still bumping or filling. To float clear is to be off the cradle, touching no ground, with a meter of water under her and some of her hull above the river. With less than a meter she's aground, even if she's really afloat, since specks that are caught under a hull jam and bear her up to 0.8 m off the bed. A ship that's under at her verdict has failed, even if she comes up later. From 18 seconds on, one that isn't afloat is judged once she has lain the same way for three seconds, with no water rising in her.

**She also has to have taken no new water for ten seconds.** At no moment of them may she have had more than three specks above the most that she had aboard before them, so water that sloshes out and back in is no leak. If she floats at 45 seconds and hasn't met that, she fails as still filling. If she has met it but is still bobbing under, she's told that she never stayed afloat.
- Proved:
  - She's passed only if she never rolled past the mark on either side, was clear for the last three seconds, and took no new water in the last ten.
  - From 18 seconds on, she's passed as soon as all that is so. A ship that stays dry, clear and within her mark is passed at 18.
  - A verdict comes within 45 seconds, and is final.
  - The reason for a failure agrees with her readings. She "rolled too far" just if she passed the mark. Otherwise she "never left the slip" or "sank" just if her last reading says so, and is "still filling" just if she's clear at 45 seconds with new water in the last ten. She's called aground only if she was so in the last three seconds.
  - The wet mark is the highest reading of the wave during her trial.
- Only tested: the moment at which a failure is given, and that every order can be filled.

**An order is ticked only by a successful launch of that order,** on this visit or an earlier one.
- Proved, during a visit:
  - An order gets its tick just when its own launch is passed, against its own marked tilt, and then keeps it.
  - She can be launched just if she's within the order's beam and has enough openings. Her order and her design can't change without ending the launch.
  - Only that ship's own readings are judged, and no splash or pump can touch her until the verdict.
- Proved, of what's saved: a tick is saved only for the order that has just been passed, and no other save writes over it.
- Only tested: that a trial starts from a calm river with the blocks knocked away, and what a design weighs.
- A tick that's written into the browser's storage by hand is believed.

**A star is given just when a passed launch kept that limit.** A failed launch earns none, and she may be launched over any limit.

| Order | Iron | Wet mark | Third star |
|-|-|-|-|
| Tug | 7.00 t | 2.90 m | no speck aboard |
| Ferry | 8.00 t | 3.50 m | worst roll 27.0° |
| Coal barge | 7.50 t | 4.60 m | 60 specks aboard |
| Crane ship | 10.50 t | 4.20 m | worst roll 28.0° |
| Lightship | 8.00 t | 2.60 m | no speck aboard |
| Yacht | 7.00 t | 2.00 m | worst roll 21.0° |

Iron is what her shell, walls and weights weigh, without her upper works, to the nearest 0.01 t. Specks aboard are the most that she had at any moment. Figures are judged as they're shown, and one that equals its limit keeps it. They run from the blocks to the verdict, and are then fixed. A star shows as lost as soon as its figure is over the limit, and all three do as soon as she's past her marked tilt or has failed.
- Proved: a star is earned just when she's passed and has kept its limit at every reading. Until the verdict, it's lost just when she goes past that limit or her marked tilt. A star that's lost or earned stays so for that launch.
- Only tested: what her iron weighs, and that every order can have three stars.

**Each order keeps its best passed launch, which gives way only to a better one, in any tab, on any visit.** More stars is better, and then less iron. In a tie the earlier stays. Stars from different launches don't add up. Launch a best's design again, and it earns the same figures and stars.
- A best is saved as soon as it's earned, and outlasts a reload and Reset. A passed launch is compared with the saved best too, so one that another tab has already beaten or matched isn't called a new best, and the other tab's is shown.
- A saved best that can't be read, or whose design breaks its order's beam or openings, is dropped with the usual notice. So is one that's another order's, whose iron isn't its design's, or whose roll is past the marked tilt. The tick and the design in hand stay. A tick from before there were stars has none until she's passed again.
- "Best ship" brings the best's design back, as one step to undo. It's disabled if there's no best, or if that ship is already on the slip, however she was drawn.
- "Next ship" goes to the first unticked order, or else to the first other order with fewer than three stars, if there is one.
- Proved, during a visit: an order's best changes only when that order is passed, and only for a better one, so no order loses a star. The new launch, the tab's best and the best that's fetched from the browser are compared, and the best of them is kept, with its own design and figures. The launch is called a new best just if it beat both of the others.
- Proved, of what's saved: a best is saved just if the browser is found to hold a worse one for that order, or none that's accepted. No other save writes over it. A saved best is accepted only if it's that order's, and has the beam and openings that the order asks for.
- Only tested: that a pass is compared at once with the saved best, and that a sound best is accepted and comes back as it was saved. So it's only tested that a best outlasts a reload or another tab's launch. Three tabs take turns at random, and two launch on the page itself. The total, "Best ship" and "Next ship" are only tested too, as is that a best's design earns the same again.
- A browser has no lock on its storage, so if two tabs pass the same order within a few milliseconds, the worse ship may be the one that's saved. A wet mark, a roll or a count of specks that's written into storage by hand is believed, since only a launch could check it.

**Each order's design and tick, and which order is in hand, are kept in this browser as soon as they change.** A reload loses no tick. It puts her on the slip, with nothing to undo and no earlier trace, and a launch that had no verdict earns nothing. Reset brings back the first design, and leaves the tick.
- A saved design that can't be read, or whose outline is no hull, gives way to its order's first design. The page says so once, and the rest of what's saved stands.
- If the browser won't save, the page goes on working, and says once in that visit that work isn't being kept.
- A tab saves only what's changed in it, and reads what's saved only as it opens, but for an order's best when she's passed. So two tabs don't wipe out each other's work on different orders, or disturb each other's launches, and each sees the other's work after a reload. For one order's design, and for the order in hand, the later change is kept, with no warning.
- Proved: saving one order's work never writes over another's design or tick. Saving a tick, a best or the order in hand never writes over a design.
- Only tested: the rest, with two tabs that take turns at random, and with reloads, spoiled saves and a full browser on the page itself. The browser itself may lose its last minute of saves if it's killed.

**The forecast says "Open below the waterline" if any part of an opening is below the waterline that it shows,** whatever walls she has. "Too heavy to float" comes first. Its marks and figures are still those of a dry ship, and she may still be launched. It ignores the thickness of her plates, so a ship that it calls too heavy may just float.
- Only tested: for random ships, the warning is compared with a search of the outline for its lowest cut.

**The pump takes only water that's aboard, and no more than 20 specks a second.** It takes the lowest first, as she lies, from any compartment, and throws them over her side toward the far bank. So it's the one way for a speck to pass her steel, and it only leads out. Slow motion slows it too. Every ship has it, and it's no part of her design or her weight.
- One press of "Pump her out" starts it, and another stops it. It stops by itself when she's dry, and stays off if more water comes in. Going back to the slip, taking another order or reloading stops it, and every launch begins with it off.
- **It can't be started until her verdict,** whether that passes or fails her, and the button is disabled until then, as it is while she's dry. If she's wet, it says "After verdict". Pumping would change her roll, her specks and even her verdict, so a best's design would no longer earn the same again.
- It changes no verdict, tick, star or best. A failed ship that's pumped until she floats has still failed.
- Proved:
  - While it's on and she's wet, it takes one speck at every third step, which is 20 a second. No switching of it can make it take more.
  - It takes a speck that's counted as aboard, and none of those is lower.
  - It's off on the slip and until her verdict. After that it can be switched on and off, never starts by itself, and stops by itself just when she's dry.
- Only tested: that slow motion slows it, and that the water comes out in the open air. For random ships at any angle, the speck that moves is the lowest that's really in her. That launches go as they did before there was a pump rests on the tests of their exact figures.
- Checked at every stroke: that the speck is set down outside her.

**Spray doesn't count toward the wet mark.** Only the river's own water does, so specks can be thrown over a bank whose mark is a meter below its crest.

**A very slow leak can still sink a ship after she's passed.** No trial can see for ever ahead, and a leak of up to three specks in ten seconds, or one that pauses for that long, gets through. A yacht with one opening in her side can be passed, and be under at 75 seconds.

**A passed ship keeps her good report only while she's clear and within her mark.** That goes by how she lies now, however many turns she has made, though one that rolls right round during her trial fails. Otherwise it says that she has since sunk, rolled too far or run aground. Her verdict and her tick stay. A splash can upset a sound ship, so the good report comes back once she has been sound for three seconds. One that has gone under is said to have sunk until then.
- Proved: she loses her good report just when a reading has her not clear, or past her mark, and gets it back after three seconds of readings on end that have her sound. Once she has been under, "sunk" stands until then. None of this is said of a ship that wasn't passed.
- Only tested: that readings go on after the verdict, and give her true roll after many turns.

Nothing is proved about how the water and the ship move, or the picture, or the drawing tools but for setting a hull on the cradle. Tests compare her draft with Archimedes, scribble with the tools at random, and look for the river, the ship, the marks, the openings, the town, an onlooker, a duck and a firework in the page's pixels. At five sizes of phone, they check that no panel or notice covers the buttons, the drawing board, or the place where a passed hull floats. A mast may reach behind a panel, and in a short window so may a ship that's on the bed. The spray, umbrellas, fish and gulls have only been looked at, and the page has only been run on a software GPU.

    stet prove --thorough
    stet test --thorough --scripts

## Limits
- **A second tab can wipe out a design, with no warning.** If two tabs change the same order's design, the later change is the one that's found after a reload.
- **Reset and then a reload loses a design for good,** unless it's her order's best. Reset doesn't ask, and Undo doesn't outlast a reload.
- **A browser that won't save says so only once, for ten seconds.** A save that failed isn't tried again, so a tick that's earned then is gone after a reload.
- **The pump can never save a launch,** since it waits for her verdict, which may take 45 seconds.
- **A ship can be passed and then sink,** even with the pump on. She keeps her tick and her stars.
- **A dry ship that floats awash is told that she sank,** if there's so much as a film of water over all of her hull.
- **A phone 320 pixels wide is too narrow for the board.** Erase runs off the edge, and the forecast covers the top row. The narrowest that's tested is 360.
- **Reshape may pull the further of two plates.** Where two are in reach of a press, it pulls the first in her outline.
- **Erase slows as a stroke goes on.** On a yacht with nine walls, a move took 17 ms at first, and 55 ms after 600 of them.

## Liberties
There's no air, so an upturned hull with an opening fills. The weights, the upper works and the cradle are further along the ship than the cut, so water passes them by, and a capsized ship's mast goes through the bed. The pump is only drawn while it works. Its hose passes through her walls and always reaches the air, even from the bed, and its jet doesn't push her. Two ropes gently haul her to midstream.

## The code
It's all in site/src. Start with physics/launch.stet, which runs as Wasm, and scene/picture.stet.

| | |
|-|-|
| rules/ | The chart, the ledger of water, the trial, its stars, the best launch, the pump's pace, the order book and what's saved of it, with their claims |
| design/ | A design, the tools that change it, where its openings then go, and the orders |
| physics/ | The water, the ground, the ship and her pump's hose |
| world.stet | Keeps the ship in step with the order book, and gives her trial its readings |
| scene/ | The shaders, and the shapes that everything is drawn from |
| page/ | The page's state, its controls and its gauges |
| page_tests/ | The tests that play the page, with a file for each subject |

The page uses Stet's look, icons, tabs, toasts, shortcuts and extra/undo. It leaves out extra/data_table, since the tally is four figures and the limits are three, with nothing to sort, and dialogs and tooltips, since a verdict shouldn't cover the ship and each tool's hint has to show on a touch screen too. It saves through Storage, and not storage's slots, which would bring in another tab's changes as they're made.
