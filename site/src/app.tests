import test_tabs { css, open_tab }

test "the page opens on a tower with its bells and its line of thrust" with test_tabs {
  tab = open_tab("/")
  expect tab.count(css("#drawing .bell")) == 2
  expect tab.count(css("#drawing .crossing")) == 46
}
