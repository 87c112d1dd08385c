import test_tabs { BrowserTab, wait }
import ./visitor { arrive }

with test_tabs

fn saved(tab: BrowserTab) -> List<u8> {
  before = tab.downloads().size
  tab.click("Save a picture")

  // The browser encodes the picture in real time, and not by the test's clock, so this keeps
  // asking.
  while tab.downloads().size == before { wait(20ms) }
  file = tab.downloads().last() else panic("nothing was saved")
  expect file.name == "gathered-sunlight.png"
  file.body
}

test "the saved picture changes with the sun, and is the same to the byte when it returns" {
  set_time_limit(2m)
  tab = arrive()
  at_noon = saved(tab)
  expect at_noon[1..4] == "PNG".bytes and at_noon.be32(16) == 1400 and at_noon.be32(20) == 1400
  tab.type("Time of day", "750")
  expect saved(tab) != at_noon
  tab.type("Time of day", "720")
  expect saved(tab) == at_noon and tab.downloads().size == 3
}

test "there's nothing to save or share from an empty floor" {
  tab = arrive()
  tab.click("Clear")
  expect tab.is_disabled("Save a picture") and tab.is_disabled("Copy a link")
}
