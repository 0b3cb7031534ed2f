// Undo and Redo, for which each order keeps its own steps.
import random
import shading { vec2 }
import test_tabs { css, wait }
import ./helpers { draw, open_yard, pick_up }

with test_tabs

test "choosing another order ends her trial, and one order's changes can't be undone in another" {
  set_time_limit(12m)
  tab = open_yard()
  draw(tab, "Weight", [vec2(2, 2)])
  tab.click("Knock away the blocks")
  wait(200ms)
  tab.click("Ferry")
  expect tab.count(css(".report")) == 0 and tab.is_disabled("Undo")
  tab.click("Knock away the blocks")
  expect tab.is_visible("Marked tilt 40°")
}

test "a design that's reset can still be got back after a look at another order" {
  set_time_limit(12m)
  tab = open_yard()
  draw(tab, "Erase", [vec2(3.5, 4.5)])
  for label in ["Reset", "Ferry", "Tug"] { tab.click(label) }
  expect not tab.is_disabled("Undo")
  tab.click("Undo")
  expect tab.texts(css(".hint b")) == ["She needs 2 more openings."]
}

// Each of an order's `versions` lists the hatches that are left, by their meters from the center
// line.
data Revisions { title: Text, deck: F32, versions: List<List<F32>>, shown: Int = 0 }

fn Revisions.change_to(edit self, hatches: [F32]) {
  if hatches == @versions[@shown] { return }
  @versions.truncate(@shown + 1)
  @versions.push(hatches)
  @shown += 1
}

test "each order keeps all its own steps to undo and redo, however the player goes between them" {
  set_time_limit(48m)
  var rng = random.new(each(0..2)), chosen = 0
  var ships = [
    Revisions { title: "Tug", deck: 4.5, versions: [[3.5]] },
    Revisions { title: "Coal barge", deck: 2.5, versions: [[1.5, 2.5, 3.5]] },
  ]

  tab = open_yard()
  pick_up(tab, "Erase")
  for _ in 0..40 {
    if rng.chance(0.3) { chosen = 1 - chosen }
    edit ship = ships[chosen]
    tab.click(ship.title)
    (first, hatches) = (copy ship.versions[0], copy ship.versions[ship.shown])
    (can_undo, can_redo) = (ship.shown > 0, ship.shown < ship.versions.size - 1)
    expect tab.is_disabled("Undo") != can_undo and tab.is_disabled("Redo") != can_redo
    missing = 2 * (first.size - hatches.size)
    expect tab.texts(css(".hint b")).join("")
      == if missing == 0 { "" } else { "She needs {missing} more openings." }

    match rng.below(4) {
      0 if can_undo => {
        tab.click("Undo")
        ship.shown -= 1
      }
      1 if can_redo => {
        tab.click("Redo")
        ship.shown += 1
      }
      2 | 3 if not hatches.is_empty() => {
        draw(tab, "Erase", [vec2(hatches[0], ship.deck)])
        ship.change_to(hatches[1..])
      }
      else => {
        tab.click("Reset")
        ship.change_to(first)
      }
    }
  }
}
