import test_tabs { css, open_tab }

with test_tabs

test "the first tank has a couple, each at its own coral" {
  tab = open_tab("/")
  expect tab.texts(css(".home text")) == ["Juno", "Pip"] and tab.count(css(".creature")) == 2
}
