import test_tabs { css, open_tab }
import ./helpers/page { Scene, headline, listed_clips, log_take, open_scene, press_for, set_limit }
import ./helpers/sheets { download }

with test_tabs

test "joins that the list can't fix are shown after it" {
  tab = open_tab("/")
  set_limit(tab, "Pitch", 2)
  set_limit(tab, "Speed", 2)
  expect tab.is_visible("48 joins left over") and tab.count(css(".leftovers li")) == 48
}

test "library 84 leaves 2 jarring joins over, and the retakes leave just those" {
  tab = open_scene(Scene { seed: 84 })
  expect tab.is_visible("2 joins left over")
  expect tab.texts(css(".leftovers .sentence")) == ["seven shells", "eight shells"]

  tab.type("Retakes to preview", "20")
  expect headline(tab)[..2] == ["2", "4"]
  expect tab.count(css(".leftovers .seam.is-jarring")) == 2

  tab.click("I can see seven shells")
  expect tab.texts(css(".stories p"))[1]
    == "“shells” is previewed. It’s left over at the end of the list."
}

test "library 64's leftovers are on its sheet, and their clips aren't marked to keep" {
  tab = open_scene(Scene { seed: 64 })
  left = download(tab).filter(row => row["Rank"] == "Left over")
  expect left.size == 22 and left[0]["Clip"] == "Where is the / red"
  expect left[0]["Session"] == "Launch / Shapes" and left[0]["Pitch"] == ""
  expect left[0]["Check it in"].starts_with("Where is the red ")
  expect tab.count(css(`.chart-pitch .is-left-over[data-tip^="“red”"]`)) == 1
}

test "a leftover names its signed-off clips, and the list says what the sign-offs cost" {
  set_time_limit(120s)
  tab = open_tab("/")
  press_for(tab, "snowflakes", "Sign off")
  left = tab.texts(css(".leftovers li"))
  expect left.size == 23 and left.count(it => it.contains("signed off")) == 7
  expect left.count(it => it.ends_with(" snowflakes (“snowflakes” is signed off)")) == 7
  expect tab.is_visible("With no sign-offs, there would be none.")

  press_for(tab, "two", "Sign off")
  expect tab.is_visible("(“two” and “snowflakes” are signed off)")
}

test "the count with no sign-offs shows with any sign-off, and goes by the takes in use" {
  set_time_limit(120s)
  tab = open_scene(Scene { seed: 64 })
  expect tab.is_visible("22 joins left over") and tab.count(css(".leftovers p")) == 1
  press_for(tab, "Mr. Moon", "Sign off")
  expect tab.is_visible("With no sign-offs, there would be 22.")

  log_take(tab, "red", "0", "0", "0")
  expect tab.count(css(".leftovers")) == 0
  for words in listed_clips(tab)[..3] { press_for(tab, words, "Sign off") }
  expect tab.is_visible("With no sign-offs, there would be none.")
}
