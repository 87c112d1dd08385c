import test_tabs { BrowserTab, css, wait }
import ./plane { Point, point }
import ./visitor { Pointer, arcs_and_mirrors, arrive, drag, let_go, move_through, press_at, stage }

with test_tabs

// What can happen in the middle of a gesture without the visitor's meaning to end it.
type Distraction = nothing | pause | menu | other_finger | other_key | focus_move | wheel

fn distract(tab: BrowserTab, distraction: Distraction) {
  match distraction {
    :nothing => {}
    :pause => wait(2s)
    :menu => tab.fire_event(css(stage), "contextmenu")
    :other_finger => {
      press_at(tab, point(0, 300), :second_finger)
      let_go(tab, :second_finger)
    }
    :other_key => tab.press("shift+a")
    :focus_move => tab.press("tab")
    :wheel => tab.scroll_by(css(stage), 0, 10)
  }
}

// Drags through the places, and is distracted just after reaching the one at `moment`.
fn drag_despite(
  tab: BrowserTab,
  places: [Point],
  pointer: Pointer,
  distraction: Distraction,
  moment: Int,
) {
  drag(tab, places[..=moment], pointer)
  distract(tab, distraction)
  move_through(tab, places[moment + 1..], pointer)
  let_go(tab, pointer)
}

test "a stroke comes out the same, whatever else happens while it's drawn" {
  set_time_limit(2m)
  (tab, pointer) = (arrive(), each(Pointer.mouse, Pointer.finger))
  corner: List<Point> = [point(0, 0), point(96, 0), point(96, 96)]
  drag_despite(tab, corner, pointer, :nothing, 0)
  undisturbed = tab.address()
  expect arcs_and_mirrors(tab) == ["2", "2"]

  for distraction in Distraction.all {
    for moment in 0..corner.size {
      tab.press("ctrl+z")
      drag_despite(tab, corner, pointer, distraction, moment)
      expect (distraction, tab.address()) == (distraction, undisturbed)
    }
  }
}

test "the sun follows the pointer that holds it, whatever else happens" {
  set_time_limit(2m)
  (tab, pointer) = (arrive("/#fkfk"), each(Pointer.mouse, Pointer.finger))
  for distraction in Distraction.all {
    tab.type("Time of day", "720")
    drag_despite(tab, [point(0, -556), point(393, -393)], pointer, distraction, 0)
    expect (distraction, tab.value("Time of day")) == (distraction, "900")
  }
}
