import test_tabs { css, open_tab, role }

with test_tabs

test "each house is drawn" {
  tab = open_tab("/")
  expect tab.count(css("canvas")) == 4
  expect tab.color_at(role(:img, "Wren Cottage"), 250.0, 190.0).a == 255
}
