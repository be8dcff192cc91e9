import test_tabs
import ./opening { open_course }

with test_tabs

test "sound that's turned off stays off after a reload" {
  tab = open_course()
  tab.click("Turn sound off")
  tab.reload()
  expect tab.is_visible("Turn sound on")
  tab.press("m")
  expect tab.is_visible("Turn sound off")
}
