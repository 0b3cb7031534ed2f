# Reviews

## 2027-01-08, at 55ff2a5
One bug was found. It's in the report, and costs no tick, star or saved work.

### What was tried
- Read the rules, the physics, the tools and the page.
- Without the page, launched 180 generated ships, and gave each 20 seconds with the pump after her verdict. Launched 45 more whose wall snapped to a peg up to 0.24 m short of a slanted shell, and splashed about 85 passed ships. No speck was left in the ground, no sealed ship took water, and no wall leaked.
- On the page: double clicks on launch, pump and "Next ship", a stroke that ends over a button or is cut short by L, a hidden tab while pumping, two tabs on one order, Reset and a reload, full storage, 60 random steps, and a 209 t yacht full of weights, walls and openings. Looked at it in windows from 320 to 1,280 pixels wide.

### Bug: a ship that's splashed right round is said to have sunk, though she floats upright
- **Input.** Take the yacht. Draw a sealed, centered box 5 m wide and 4 m deep, with nine weights in a row 0.5 m above her keel. Launch her, and she's passed at 18 seconds. Hold the pointer in the river under her for five seconds, 13 m from the quay and 1.5 m down, and let go. She rolls through one whole turn and comes up upright. With the tests' helpers:

      tab = open_yard()
      put_on_slip(tab, :yacht, plain_hull(5, 5, 4, weights: [-2, -1.5, -1, -0.5, 0, 0.5, 1, 1.5, 2]))
      launch(tab)
      drag(tab, on_river, [vec2(13, -1.5)])
      wait(5s)
      tab.pointer_up()
      wait(40s)

- **Right answer.** "A good launch! She floats clear, and stayed within the marked tilt." README.md says that the good report comes back once she has been clear and within her mark for three seconds.
- **What it did.** After 40 seconds it still says "She was passed, but has since sunk." She's dry, in midstream and within a few degrees of upright, with over a meter of hull above the river and the dial's pointer between its marks. A hold of six seconds does the same.

### For the owner to decide
These follow README.md, so they aren't counted as bugs. Each was seen.
1. **A second tab can wipe out a design, with no warning.** Open two tabs on the tug. Add a wall and six weights in the first, and then one weight in the second. After a reload, the first tab's work is gone. Should the second tab warn, or take up the newer design?
2. **Reset and then a reload loses a design for good,** unless it's her order's best. Reset doesn't ask, and Undo doesn't outlast a reload.
3. **A browser that won't save says so only once, for ten seconds.** A yacht that was passed after that showed "A new best!" with no warning. Her tick was gone after a reload, though the browser had room again by then. Should the warning stay up, or a failed save be tried again?
4. **The pump can't be started until her verdict,** which may take 45 seconds. The ticket only has it disabled while she's dry. So it can never save a launch.
5. **A ship can be passed and then sink.** One of the 180 was passed at 25 seconds and was under 20 seconds later, with the pump on. She'd keep her tick and her stars.
6. **A dry ship that floats awash is told "She sank",** and to try "walls to keep the water to one part". Take a sealed yacht that's 1 m wide at her keel, 5 m wide at 0.5 m up and 9 m wide at her deck, 1.5 m up, with five weights 0.5 m above her keel. She's still at the surface 25 seconds later, with a film of water over her deck.
7. **A phone 320 pixels wide is too narrow for the board.** At 320 by 568, Erase runs off the edge, and the forecast covers the board's top row. The narrowest that's tested is 360.
