// Puts figures into words.

// Rounding never turns a few into none, or most into all.
pub fn percent(part: Int, whole: Int) -> Text {
  if part == 0 { return "0%" }
  rounded = (part * 200 + whole) / (whole * 2)
  if rounded == 0 { "<1%" } else if rounded == 100 and part < whole { ">99%" } else { "{rounded}%" }
}

expect percent(0, 0) == "0%" and percent(2, 3) == "67%" and percent(5, 5) == "100%"
expect percent(1, 999) == "<1%" and percent(998, 999) == ">99%"
