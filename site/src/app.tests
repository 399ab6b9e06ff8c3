import test_tabs { css, open_tab }

with test_tabs

test "the first visit opens on the inkjet example" {
  tab = open_tab("/")
  expect tab.texts(css("h1")) == ["Inkjet droplets"]
  expect tab.texts(css(".progress")) == ["8 of 16 results in"]
}
