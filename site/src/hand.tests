import test_tabs { BrowserTab, css, wait }
import ./canvases { color_on, shines }
import ./plane { Point, point }
import ./visitor {
  Pointer, arcs, arcs_and_mirrors, arrive, drag, draw, hour, invitation, let_go, level,
  move_through, press_at, smile, stage,
}

with test_tabs

// What can happen in the middle of a gesture without the visitor's meaning to end it. A phone asks
// for a menu when a finger has been still for half a second.
type Distraction = nothing | pause | menu | other_finger | other_key | focus_move | wheel

fn distract(tab: BrowserTab, distraction: Distraction) {
  match distraction {
    :nothing => {}
    :pause => wait(2s)
    :menu => tab.fire_event(css(stage), "contextmenu")
    :other_finger => {
      drag(tab, [point(0, 300), point(75, 300)], :second_finger)
      let_go(tab, :second_finger)
    }
    :other_key => tab.press("shift+a")
    :focus_move => tab.press("tab")
    :wheel => tab.scroll_by(css(stage), 0, 10)
  }
}

test "a stroke comes out the same, whatever else happens while it's drawn" {
  set_time_limit(2m)
  (tab, pointer) = (arrive(), each(Pointer.mouse, Pointer.finger))
  corner: List<Point> = [point(0, 0), point(96, 0), point(96, 96)]
  drag(tab, corner, pointer)
  let_go(tab, pointer)
  undisturbed = tab.address()
  expect arcs_and_mirrors(tab) == ["2", "2"]

  for distraction in Distraction.all {
    for moment in 0..corner.size {
      tab.press("ctrl+z")
      drag(tab, corner[..=moment], pointer)
      distract(tab, distraction)
      expect (distraction, arcs_and_mirrors(tab)) == (distraction, ["0", "0"])
      move_through(tab, corner[moment + 1..], pointer)
      if moment == corner.size - 1 { expect shines(tab, point(48, 0)) }
      let_go(tab, pointer)
      expect (distraction, tab.address()) == (distraction, undisturbed)
    }
  }
}

test "the sun follows the pointer that holds it, whatever else happens" {
  set_time_limit(2m)
  (tab, pointer) = (arrive("/#fkfk"), each(Pointer.mouse, Pointer.finger))
  for distraction in Distraction.all {
    tab.type("Time of day", "720")
    press_at(tab, point(0, -556), pointer)
    distract(tab, distraction)
    move_through(tab, [point(393, -393)], pointer)
    let_go(tab, pointer)
    expect (distraction, tab.value("Time of day")) == (distraction, "900")
  }
}

test "a stroke that leaves the vault slides along the wall" {
  tab = arrive()
  drag(tab, [point(0, 300), point(0, 560), point(60, 560)])
  expect color_on(tab, :marks, point(0, 540)).a == 0
    and color_on(tab, :marks, point(53, 491)).a > 100
}

test "Escape drops the stroke that's being drawn" {
  tab = arrive()
  drag(tab, smile)
  tab.press("escape")
  let_go(tab)
  expect arcs_and_mirrors(tab) == ["0", "0"] and tab.has_text(css(".hint"), "Draw a curve here")
}

test "a right click, or a press below the vault, draws nothing" {
  tab = arrive()
  tab.right_click(css(stage))
  draw(tab, [point(-500, 500), point(0, 0)])
  expect tab.is_visible(invitation)
}

test "a drag with Ctrl held draws nothing" {
  tab = arrive()
  tab.key_down("ctrl")
  draw(tab, level)
  tab.key_up("ctrl")
  expect arcs(tab) == "29" and tab.is_visible(invitation)
}

fn has_cursor(tab: BrowserTab, name: Str) -> Bool {
  tab.attribute(css(stage), "style") == "cursor: {name};"
}

test "the cursor is a crosshair on the floor, and a hand that closes on the sun" {
  tab = arrive()
  move_through(tab, [point(0, 0)])
  expect has_cursor(tab, "crosshair")
  move_through(tab, [point(0, -556)])
  expect has_cursor(tab, "grab")
  press_at(tab, point(0, -556))
  expect has_cursor(tab, "grabbing")
  move_through(tab, [point(100, -100)])
  expect has_cursor(tab, "grabbing")
  let_go(tab)
  expect has_cursor(tab, "crosshair") and hour(tab) == "15:00" and arcs(tab) == "29"
}

test "the page says when a stroke can get no longer, and still lights it" {
  set_time_limit(3m)
  tab = arrive()
  drag(tab, List.filled_by(599, i => plane.rotated(point(150.0 + F64(i) * 0.1, 0), F64(i) * 0.06)))
  expect tab.count(css(".hint")) == 0
  move_through(tab, [plane.rotated(point(210, 0), 36.0)])
  expect tab.is_visible("That’s as long as one stroke can be")
  let_go(tab)
  expect arcs_and_mirrors(tab)[1] != "0" and tab.count(css(".hint")) == 0
}
