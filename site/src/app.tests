import test_tabs { css, open_tab }

test "the story opens on two uncles at the door" with test_tabs {
  tab = open_tab("/")
  expect tab.texts(css("h1")) == ["Goodnight Again, Uncle"]
  expect tab.count(css(".figure")) == 2 and tab.count(css(".ivo .umbrella")) == 1
}
