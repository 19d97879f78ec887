import test_tabs { css, open_tab }

test "the road passes behind a hedge" with test_tabs {
  tab = open_tab("/")
  (road, hedge) = (tab.color_at(css("canvas"), 60, 315), tab.color_at(css("canvas"), 500, 430))
  expect road.g < road.r + 10 and hedge.g > hedge.r + 30
}

test "a red bus is coming" with test_tabs {
  bus = open_tab("/").color_at(css("canvas"), 50, 242)
  expect bus.r > bus.g + 80
}
