// Choosing, converting and keeping the kinds of strokes, as a visitor does.
import test_tabs { BrowserTab, css }
import ./canvases { brightness_at }
import ./link
import ./plane { Point, point }
import ./stroke { Kind }
import ./visitor {
  arcs, arcs_and_mirrors, arrive, copied_address, drag, draw, fragment_of, let_go, level, saved,
  settle,
}

with test_tabs

// The kinds of the strokes that the address holds.
fn kinds(tab: BrowserTab) -> List<Kind> {
  whole = link.decode(fragment_of(tab.address())) else panic("the address is damaged")
  whole.strokes.map(drawn => drawn.kind)
}

fn choice(tab: BrowserTab) -> List<Text> { tab.texts(css(".kinds [aria-pressed=true]")) }

fn draw_mixed(tab: BrowserTab) {
  draw(tab, level)
  tab.click("Crisp")
  draw(tab, [point(0, 0), point(0, 150)])
}

test "the choice starts on Glow, and sets the kind of the next stroke alone" {
  tab = arrive()
  expect choice(tab) == ["Glow"]
  draw(tab, [point(0, 450)])
  expect arcs_and_mirrors(tab) == ["1", "0"]
  tab.click("Crisp")
  expect choice(tab) == ["Crisp"] and arcs_and_mirrors(tab) == ["1", "0"] and kinds(tab) == [:glow]
  draw(tab, [point(0, 450)])
  expect arcs_and_mirrors(tab) == ["2", "1"] and brightness_at(tab, point(1, 450)) > 220

  drag(tab, level)
  tab.press_in("Glow", "enter")
  let_go(tab)
  draw(tab, [point(0, -200)])
  expect kinds(tab) == [:glow, :crisp, :crisp, :glow]
}

test "a crisp line melts, and its picture is the same to the byte when the sun returns" {
  set_time_limit(2m)
  tab = arrive()
  draw(tab, level)
  glowing = arcs_and_mirrors(tab)
  tab.click("Clear")
  tab.click("Crisp")
  draw(tab, level)
  expect arcs_and_mirrors(tab) == glowing and glowing == ["4", "4"]
  at_noon = saved(tab)
  tab.type("Time of day", "900")
  expect saved(tab) != at_noon
  tab.type("Time of day", "720")
  expect saved(tab) == at_noon
}

test "Undo, Redo and a reload keep each stroke's kind" {
  tab = arrive()
  draw_mixed(tab)
  tab.press("ctrl+z")
  expect kinds(tab) == [:glow]
  tab.click("Glow")
  tab.click("Redo")
  tab.reload()
  settle()
  expect kinds(tab) == [:glow, :crisp] and brightness_at(tab, point(2, -100)) == 0
  expect not tab.is_disabled("Make all crisp") and not tab.is_disabled("Make all glow")
}

test "a link opens a mixed drawing, and making it all crisp is one step" {
  set_time_limit(2m)
  tab = arrive()
  draw_mixed(tab)
  tab.click("Copy a link")
  mixed = saved(tab)
  friend = arrive(copied_address(tab))
  expect kinds(friend) == [:glow, :crisp] and saved(friend) == mixed

  friend.click("Make all crisp")
  expect kinds(friend) == [:crisp, :crisp] and friend.is_disabled("Make all crisp")
  expect saved(friend) != mixed
  friend.click("Undo")
  expect kinds(friend) == [:glow, :crisp] and friend.is_disabled("Undo") and saved(friend) == mixed
}

test "the heart is the same to the byte once it has been crisp and back" {
  set_time_limit(2m)
  tab = arrive()
  tab.click("Heart")
  before = saved(tab)
  expect tab.is_disabled("Make all glow")
  tab.click("Make all crisp")
  expect saved(tab) != before
  tab.click("Make all glow")
  expect saved(tab) == before
}

test "converting the opening swan keeps it, and a reload keeps the drawing but not the choice" {
  tab = arrive()
  tab.click("Make all crisp")
  draw(tab, level)
  expect arcs(tab) == "33" and kinds(tab) == [:crisp, :crisp, :crisp, :crisp, :glow]
  tab.press("ctrl+z")
  expect arcs(tab) == "29"
  tab.press("ctrl+y")
  expect arcs(tab) == "33"

  tab.click("Crisp")
  expect choice(tab) == ["Crisp"]
  tab.reload()
  expect arcs(tab) == "33" and choice(tab) == ["Glow"]
}

test "converting works by keyboard, and leaves the sun and the choice alone" {
  tab = arrive()
  tab.type("Time of day", "900")
  tab.press_in("Make all crisp", "enter")
  settle()
  expect kinds(tab) == List.filled(4, Kind.crisp) and choice(tab) == ["Glow"]
  tab.press_in("Crisp", "space")
  tab.press_in("Make all glow", "space")
  settle()
  expect kinds(tab) == List.filled(4, Kind.glow) and choice(tab) == ["Crisp"]
  tab.press("ctrl+z")
  expect kinds(tab) == List.filled(4, Kind.crisp) and tab.value("Time of day") == "900"
}

test "there's nothing to convert on an empty floor" {
  tab = arrive()
  tab.click("Clear")
  expect tab.is_disabled("Make all crisp") and tab.is_disabled("Make all glow")
}

test "a finger can choose and convert on a phone" {
  tab = arrive()
  tab.resize(340, 700)
  tab.tap("Crisp")
  draw(tab, [point(0, 0)])
  expect kinds(tab) == [:crisp]
  tab.tap("Make all glow")
  expect kinds(tab) == [:glow] and not tab.overflows_horizontally(css("html"))
}
