import test_tabs { css, open_tab, wait }

test "a red bus comes along a road that passes behind a hedge" with test_tabs {
  tab = open_tab("/")
  wait(50ms)
  (road, hedge) = (tab.color_at(css("canvas"), 60, 305), tab.color_at(css("canvas"), 485, 417))
  bus = tab.color_at(css("canvas"), 30, 232)
  expect road.g < road.r + 10 and hedge.g > hedge.r + 30 and bus.r > bus.g + 80
}
