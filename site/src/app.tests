// The figures in the page tests are for the library that the page opens with. They were worked out
// from its measurements by a separate program.
import test_tabs { css, open_tab }

with test_tabs

test "the summary counts the joins, the prompts and their plays" {
  tab = open_tab("/")
  expect tab.texts(css(".figures dd")) == [
    "134 of 418 jump in pitch or speed",
    "217 of 568, made from 87 clips",
    "135,257 35% of all that children hear",
    "130 jump in loudness alone",
  ]
}
