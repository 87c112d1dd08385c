import test_tabs { css }
import ./visitor { arrive, stage }

with test_tabs

test "nothing that a visitor does at random breaks the page" {
  set_time_limit(2m)
  tab = arrive()
  tab.run_random_steps(40)
  expect tab.is_visible(css(stage))
}
