import test_tabs
import ./playing { open_calm }

test "the sound stays off after a reload" with test_tabs {
  tab = open_calm("/")
  tab.click("Turn the sound off")
  tab.reload()
  expect tab.is_visible("Turn the sound on")
}
