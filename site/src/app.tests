import test_tabs { css, open_tab, wait }

test "the plant is painted" with test_tabs {
  tab = open_tab("/")
  wait(100ms)
  box = tab.bounding_box(css("#scene"))
  expect tab.color_at(css("#scene"), box.width / 2.0, box.height / 2.0).a == 255
}

test "the address chooses the plant" with test_tabs {
  expect open_tab("/?plant=4").texts(css("h2")) == ["The spillway"]
  expect open_tab("/?plant=large-7").texts(css("h2")) == ["A large wild plant"]
  expect open_tab("/?plant=nonsense").texts(css("h2")) == ["First cup"]
}
