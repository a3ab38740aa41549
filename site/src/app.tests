import test_tabs { css, open_tab }

test "a first visit opens on the example" with test_tabs {
  tab = open_tab("/")
  expect tab.texts(css("h1")) == ["Harbor Cycle Works"]
}
