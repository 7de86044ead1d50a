import test_tabs { css, open_tab }

test "the page shows a flock that three pounds can buy" with test_tabs {
  expect open_tab("/").count(css(".scene .bird")) == 16
}
