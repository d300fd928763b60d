import test_tabs { css, open_tab }

test "the page opens on an invented field, with its figures" with test_tabs {
  tab = open_tab("/")
  expect tab.texts(css("hgroup p"))[0].starts_with("Across the wrap (invented)")
  expect tab.texts(css(".summary .figure"))[1] == "11"
}
