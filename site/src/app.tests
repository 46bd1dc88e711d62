import test_tabs { open_tab, css }

test "a beetle is drawn in a different color under each lamp" with test_tabs {
  tab = open_tab("/")
  by_day = tab.color_at(css("[aria-label='Beryl at the window']"), 216.0, 210.0)
  by_night = tab.color_at(css("[aria-label='Beryl by candle']"), 216.0, 210.0)
  expect by_day.g > by_day.r and by_night.r > by_night.g
}
