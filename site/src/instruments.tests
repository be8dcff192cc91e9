import test_tabs { becomes_true }
import ./opening { open_saved }
import ./player { reading }
import ./rules/samples { played }

with test_tabs

test "once the ball drops, there's a dash for what pulls it and for what a tap would do" {
  set_time_limit(120s)
  tab = open_saved([played(1, [62, 347, 820], 1000)])
  expect reading(tab, "Pulled by") == "Icarus" and reading(tab, "If you tap") != "—"
  expect becomes_true(2s, () => tab.is_visible("In the cup!"))
  expect reading(tab, "Pulled by") == "—" and reading(tab, "If you tap") == "—"
  expect reading(tab, "Left alone") == "In the cup"
}
