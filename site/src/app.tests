import test_tabs { css, open_tab, wait }

test "the page opens on green hills under a blue sky" with test_tabs {
  tab = open_tab("/?island=1")
  wait(300ms)
  (sky, ground) =
    (tab.color_at(css("canvas"), 640.0, 5.0), tab.color_at(css("canvas"), 640.0, 700.0))
  expect sky.b > sky.g and ground.g > ground.b
}
