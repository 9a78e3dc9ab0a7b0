import test_tabs { open_tab, wait }
import ./playing { brightness, open_page, set_sun }

with test_tabs

test "the page says that it's tracing until the sky is ready" {
  tab = open_tab("/")
  expect tab.is_visible("Tracing light with the sun at 20°…")
  wait(100ms)
  expect not tab.is_visible("Tracing light with the sun at 20°…")
}

test "the sun and both sundogs are drawn, and climb together" {
  tab = open_page()
  expect brightness(tab, 0.0, 20.0) == 255 and brightness(tab, 0.0, 32.0) < 100
  expect brightness(tab, -25.5, 20.0) > 240 and brightness(tab, 25.5, 20.0) > 240

  set_sun(tab, 40)
  expect brightness(tab, 0.0, 40.0) == 255 and brightness(tab, 37.5, 40.0) > 240
  expect brightness(tab, 25.5, 20.0) < 180
}
