import test_tabs { css, open_tab }

test "the first visit shows the example's ground floor" with test_tabs {
  tab = open_tab("/")
  expect tab.count(css(".plan .wall")) == 17
  expect tab.texts(css(".plan [data-look=rebuilt]")) == ["W7", "W8", "W9", "W24"]
  expect tab.texts(css(".plan [data-look=unseen]")) == ["W6"]
}
