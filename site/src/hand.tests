import test_tabs { BrowserTab, css, wait }
import ./plane { Point, point }
import ./visitor { arrive, on_stage, point_at, stage, tally }

with test_tabs

// What can happen in the middle of a gesture without the visitor's meaning to end it.
type Distraction = nothing | pause | menu | other_finger | other_key | focus_move | wheel

fn distract(tab: BrowserTab, distraction: Distraction) {
  match distraction {
    :nothing => {}
    :pause => wait(2s)
    :menu => tab.fire_event(css(stage), "contextmenu")
    :other_finger => {
      pixel = on_stage(tab, point(0, 300))
      tab.finger_down(css(stage), pixel.x, pixel.y, finger: 2)
      tab.finger_up(finger: 2)
    }
    :other_key => tab.press("shift+a")
    :focus_move => tab.press("tab")
    :wheel => tab.scroll_by(css(stage), 0, 10)
  }
}

// Drags through the places, and is distracted just after reaching the one at `moment`.
fn drag_despite(
  tab: BrowserTab,
  places: [Point],
  by_finger: Bool,
  distraction: Distraction,
  moment: Int,
) {
  for i, place in places {
    pixel = on_stage(tab, place)
    if by_finger and i == 0 {
      tab.finger_down(css(stage), pixel.x, pixel.y)
    } else if by_finger {
      tab.finger_move(css(stage), pixel.x, pixel.y)
    } else {
      point_at(tab, place)
      if i == 0 { tab.pointer_down() }
    }

    if i == moment { distract(tab, distraction) }
  }

  if by_finger { tab.finger_up() } else { tab.pointer_up() }
}

test "a stroke comes out the same, whatever else happens while it's drawn" {
  set_time_limit(2m)
  (tab, by_finger) = (arrive(), each(true, false))
  corner: List<Point> = [point(0, 0), point(96, 0), point(96, 96)]
  drag_despite(tab, corner, by_finger, :nothing, 0)
  undisturbed = tab.address()
  expect tally(tab) == ["2", "2"]

  for distraction in Distraction.all {
    for moment in 0..corner.size {
      tab.press("ctrl+z")
      drag_despite(tab, corner, by_finger, distraction, moment)
      expect (distraction, tab.address()) == (distraction, undisturbed)
    }
  }
}

test "the sun follows the pointer that holds it, whatever else happens" {
  set_time_limit(2m)
  (tab, by_finger) = (arrive("/#fkfk"), each(true, false))
  for distraction in Distraction.all {
    tab.type("Time of day", "720")
    drag_despite(tab, [point(0, -556), point(393, -393)], by_finger, distraction, 0)
    expect (distraction, tab.value("Time of day")) == (distraction, "900")
  }
}
