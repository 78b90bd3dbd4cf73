import test_tabs { css, open_tab, wait }

test "a generated island opens on green hills under a blue sky" with test_tabs {
  set_time_limit(120s)
  tab = open_tab("/?island=1")
  tab.resize(800, 600)
  wait(300ms)
  tab.click("Set out")
  expect tab.texts(css(".altimeter strong")) == ["176 ft"]
  (sky, ground) =
    (tab.color_at(css("#landscape"), 300.0, 50.0), tab.color_at(css("#landscape"), 30.0, 450.0))
  expect sky.b > sky.g and ground.g > ground.b
}
