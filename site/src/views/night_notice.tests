import clock { FakeClock }
import test_tabs { open_tab, wait }
import ./helpers { bar, booked, clock_at, night_shown }

with test_tabs

test "a night is over from 08:00, and can still be edited"
    with Clock = FakeClock { ms: clock_at("2027-01-09 07:58").ms + 30_000 } {
  tab = open_tab("/")
  wait(89s)
  expect not tab.is_visible("This night is over.")
  wait(2s)
  expect tab.is_visible("This night is over.") and night_shown(tab) == "Night of Fri 8 Jan 2027"

  tab.press_in(bar("Council"), "up")
  tab.reload()
  expect tab.is_visible("This night is over.") and booked(tab, "Council") == "5th, 22:30–01:00"

  tab.click("Start the next night")
  tab.click("Start the night")
  expect not tab.is_visible("This night is over.") and night_shown(tab) == "Night of Sat 9 Jan 2027"
}
