import test_tabs { css, wait }
import ./canvases { brightness_at }
import ./plane { point }
import ./visitor {
  arcs, arcs_and_mirrors, arcs_mirrors_and_rays, arrive, copied_address, draw, invitation, level,
  settle, smile, smile_middle, stage,
}

with test_tabs

test "a drawing outlasts a reload, and so does an Undo" {
  tab = arrive()
  draw(tab, smile)
  draw(tab, [point(0, -200)])
  tab.click("Undo")
  before = brightness_at(tab, smile_middle)
  tab.reload()
  settle()
  expect arcs_and_mirrors(tab) == ["1", "1"]
    and brightness_at(tab, smile_middle) > 220
    and before > 200
  expect tab.is_disabled("Undo") and tab.count(css(".hint")) == 0
}

test "a copied link shows a friend the same drawing" {
  set_time_limit(2m)
  tab = arrive()
  tab.click("Fish")
  draw(tab, smile)
  tab.click("Copy a link")
  expect tab.is_visible("Copied a link to this drawing.")
  friend = arrive(copied_address(tab))
  expect arcs_mirrors_and_rays(friend) == arcs_mirrors_and_rays(tab)
  expect brightness_at(friend, smile_middle) == brightness_at(tab, smile_middle)
}

test "a link that's opened over a drawing can be undone" {
  tab = arrive("/#fkfk")
  tab.visit("/#fkfk-akak")
  expect arcs_and_mirrors(tab) == ["2", "2"]
  tab.click("Undo")
  expect arcs_and_mirrors(tab) == ["1", "1"] and tab.address() == "/#fkfk"
}

test "a link that's opened brings the sun back, so that its drawing shows" {
  tab = arrive()
  tab.type("Time of day", "900")
  tab.visit("/#fkfk")
  settle()
  expect tab.value("Time of day") == "720" and brightness_at(tab, point(0, 0)) > 220
}

test "a damaged link is explained, and the page still works" {
  tab = arrive("/#fkf")
  expect tab.is_visible("That link is damaged, so its drawing can’t be shown.")
  draw(tab, [point(0, 0)])
  expect tab.attribute(css(stage), "aria-label") == "The vault’s floor, with 1 stroke on it"
  tab.visit("/#oops!")
  expect arcs_and_mirrors(tab) == ["1", "1"] and tab.address() == "/#fkfk"
}

test "a link to the opening swan shows it in a tab that's been drawn in, and can be undone" {
  tab = arrive()
  tab.click("Copy a link")
  draw(tab, level)
  drawn = tab.address()
  expect arcs(tab) == "4"
  tab.visit(copied_address(tab))
  expect arcs(tab) == "29"
  tab.click("Undo")
  expect arcs(tab) == "4" and tab.address() == drawn
}

test "Back to the opening page shows the swan, but Clear leaves the floor empty" {
  tab = arrive()
  tab.visit("/#fkfk")
  expect arcs(tab) == "1"
  tab.back()
  expect arcs(tab) == "29"
  tab.forward()
  expect arcs(tab) == "1"
  tab.click("Clear")
  expect arcs(tab) == "0"
  wait(5s)
  expect arcs(tab) == "0"
}

test "a swan that's come back to is at noon, and makes way for a stroke as it did at first" {
  tab = arrive("/#fkfk")
  tab.type("Time of day", "900")
  tab.visit("/#")
  settle()
  expect tab.value("Time of day") == "720" and tab.is_visible(invitation)
  draw(tab, smile)
  expect arcs_and_mirrors(tab) == ["1", "1"]
}
