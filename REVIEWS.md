# Reviews
Each review is as it was written. Their five bugs have since been mended, and the questions that still stand are under Limits in README.md.

## 2027-01-08, at 55ff2a5
One bug was found. It's in the report, and costs no tick, star or saved work.

### What was tried
- Read the rules, the physics, the tools and the page.
- Without the page, launched 180 generated ships, and gave each 20 seconds with the pump after her verdict. Launched 45 more whose wall snapped to a peg up to 0.24 m short of a slanted shell, and splashed about 85 passed ships. No speck was left in the ground, no sealed ship took water, and no wall leaked.
- On the page: double clicks on launch, pump and "Next ship", a stroke that ends over a button or is cut short by L, a hidden tab while pumping, two tabs on one order, Reset and a reload, full storage, 60 random steps, and a 209 t yacht full of weights, walls and openings. Looked at it in windows from 320 to 1,280 pixels wide.

### Bug: a ship that's splashed right round is said to have sunk, though she floats upright
- **Input.** Take the yacht. Draw a sealed, centered box 5 m wide and 4 m deep, with nine weights in a row 0.5 m above her keel. Launch her, and she's passed at 18 seconds. Hold the pointer in the river under her for five seconds, 13 m from the quay and 1.5 m down, and let go. She rolls through one whole turn and comes up upright. With the tests' helpers:

      tab = open_yard()
      put_on_slip(tab, :yacht, plain_hull(5, 5, 4, weights: [-2, -1.5, -1, -0.5, 0, 0.5, 1, 1.5, 2]))
      launch(tab)
      drag(tab, on_river, [vec2(13, -1.5)])
      wait(5s)
      tab.pointer_up()
      wait(40s)

- **Right answer.** "A good launch! She floats clear, and stayed within the marked tilt." README.md says that the good report comes back once she has been clear and within her mark for three seconds.
- **What it did.** After 40 seconds it still says "She was passed, but has since sunk." She's dry, in midstream and within a few degrees of upright, with over a meter of hull above the river and the dial's pointer between its marks. A hold of six seconds does the same.

### For the owner to decide
These follow README.md, so they aren't counted as bugs. Each was seen.
1. **A second tab can wipe out a design, with no warning.** Open two tabs on the tug. Add a wall and six weights in the first, and then one weight in the second. After a reload, the first tab's work is gone. Should the second tab warn, or take up the newer design?
2. **Reset and then a reload loses a design for good,** unless it's her order's best. Reset doesn't ask, and Undo doesn't outlast a reload.
3. **A browser that won't save says so only once, for ten seconds.** A yacht that was passed after that showed "A new best!" with no warning. Her tick was gone after a reload, though the browser had room again by then. Should the warning stay up, or a failed save be tried again?
4. **The pump can't be started until her verdict,** which may take 45 seconds. The ticket only has it disabled while she's dry. So it can never save a launch.
5. **A ship can be passed and then sink.** One of the 180 was passed at 25 seconds and was under 20 seconds later, with the pump on. She'd keep her tick and her stars.
6. **A dry ship that floats awash is told "She sank",** and to try "walls to keep the water to one part". Take a sealed yacht that's 1 m wide at her keel, 5 m wide at 0.5 m up and 9 m wide at her deck, 1.5 m up, with five weights 0.5 m above her keel. She's still at the surface 25 seconds later, with a film of water over her deck.
7. **A phone 320 pixels wide is too narrow for the board.** At 320 by 568, Erase runs off the edge, and the forecast covers the board's top row. The narrowest that's tested is 360.

## 2027-01-08, at c2530af
Four bugs were found, all on the drawing board, where the last review looked least. One can cost a star. Three spoil the design in hand, which is saved at once, so only Undo before a reload gets it back. The last review's bug is still open.

Places are in meters, across from the center line (the river's side is positive) and up from the keel. Each case begins in a fresh browser, where Mirror is on.

### What was tried
- Without the page: raised and lowered three first drafts' decks a peg at a time, and pulled at 2,710 points on the plates of all six. Made 18,000 random strokes with all the tools, none of which panicked or left a design that didn't come back from its save. Launched 22 pairs of boxes that differ only in where they stand on the cradle, and 24 ships that are very thin, very large or at the board's edges.
- In a test's tab: Undo and another order in the middle of a stroke, double clicks on the ship, and a lost GPU while pumping.
- In Chromium, on the built page with its drawing turned off: the tug's launch (49 specks, 3.42 m and 37.6°, as in the tests), two fingers, a canceled touch, strokes of 600 moves, and storage that's blocked altogether. Bugs 1, 3 and 4 were seen there too.

### Bug 1: raising her deck moves her hatches into her sides and her keel, and loses some
- **Input.** Take the coal barge, whose brief says that her sides are low. With Reshape, drag her deck's corner from (4.5, 2.5) up to (4.5, 5). Then drag it back. With the tests' helpers:

      tab = open_yard()
      tab.click("Coal barge")
      draw(tab, "Reshape", [[vec2(4.5, 2.5), vec2(4.5, 5)]])

- **Right answer.** Six hatches in the raised deck, and then six within a peg of where they began. README.md says that "an opening follows its plate", and that a corner that's pulled far out and put back can leave one "a peg from where it was".
- **What it did.** Her deck has no hatch. There are two holes in her keel, at (±1.5, 0), and two in her sides, at (±4.5, 2.5), and the other two are gone. The page says "Open below the waterline" and "She needs 2 more openings", and won't launch her. All that is still so when the corner is put back.
- **One meter is enough.** Drag the tug's corner from (4.5, 4.5) to (4.5, 5.5). One hatch goes up with the deck, and the other moves into her side, at (-4.5, 4.5), though Mirror is on. The forecast says "Steady".

### Bug 2: the same hull earns two stars or three, by where on the board she was drawn
- **Input.** Take the yacht, and turn Mirror off. With Draw hull, draw a box 8.5 m wide and 2 m deep, through (-3, 2), (-3, 0), (5.5, 0) and (5.5, 2), and launch her. Go back, draw the same box 2.5 m to the left, and launch her.
- **Right answer.** The same launch twice. README.md says that the same ship "always gets the same launch, however she was drawn", and Draw hull centers her on the cradle wherever she's drawn.
- **What it did.** The first has a wet mark of 1.71 m and a roll of 22.4°, for two stars. The second has 1.89 m and 20.9°, for three. Both weigh 6.72 t. The two are set down half a meter apart, and "Best ship" takes them for different ships. All 22 pairs whose width ends in half a meter had different figures, though none had different verdicts.

### Bug 3: with Mirror on, Reshape can make her lopsided
- **Input.** Take the ferry. With Reshape, press on her deck at (3.8, 4), which is 0.7 m from its corner, and drag to (3, 6).
- **Right answer.** The same change on both sides, since she was symmetric and Mirror is on.
- **What it did.** The river's side got a new corner at (3, 6), and kept the one at (4.5, 4). On the yard's side the old corner was dragged to (-3, 6), so she reaches 4.5 m one way and 4 m the other. It happens to all six first drafts, and did so in 200 of the 2,710 pulls.

### Bug 4: a double click in her hold can dent her hull
- **Input.** In a window of 960 by 540, with no tool in hand, click twice on the tug at (2, 3), 0.15 seconds apart, without moving the mouse.
- **Right answer.** Reshape is picked up, as by one click, and she's unchanged. Nothing was dragged, and that point is 1.5 m from the nearest plate.
- **What it did.** Both her sides were dented by half a meter, with new corners at (±4, 3.5), and that was saved. The view is zooming in just then, so it's easily missed. In Chromium, double clicks at 5 of 28 points in her hold changed her shape. Which points do so depends on the timing.

### For the owner to decide
Each was seen, and breaks no rule.
1. **A newly drawn hull keeps the old one's openings, though not its walls.** Draw the coal barge afresh as a box 10 m by 5 m, and she has three holes in her keel and one in each side. Should they go to her new deck, or be cleared?
2. **With Reshape, a touch near a corner moves it, with no drag.** A click at (4.2, 4.2) lowers the tug's whole deck by half a meter. Should a corner wait until the pointer moves?
3. **Erase slows as a stroke goes on.** On a yacht with nine walls, a move took 17 ms at first, and 55 ms after 600 of them.
