import test_tabs { css, open_tab }

with test_tabs

test "a new garden has six packets, and nothing tells their whites apart" {
  tab = open_tab("/")
  expect tab.texts(css(".packets b")) == ["Moon", "Shell", "Crane", "Frost", "Lace", "Vega"]
  expect tab.count(css(`.packets use[fill="#fffefa"]`)) == 6 * 4
}
