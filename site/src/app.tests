import test_tabs { css, open_tab }

test "five singers stand on the stage" with test_tabs {
  expect open_tab("/").count(css(".stage .figure")) == 5
}
