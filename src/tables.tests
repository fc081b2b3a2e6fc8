import unicode

const letters: List<Text> = ["a", "ä", "a\u{308}", "田", " ", "\n"]

type Width = Int where 5 <= it <= 20

test "a shortened name fits, and keeps whole letters from both of its ends" (
  choices: List<u8>,
  width: Width,
) {
  name = choices.map(choice => letters[choice % letters.size]).join("")
  short = shorten(name, width)
  if tui.display_width(name) <= width {
    expect short == name
    return
  }

  (start, some(end)) = short.cut_text("…") else panic("nothing shows that it's shortened")
  expect width - 2 <= tui.display_width(short) <= width
  expect not start.is_empty() and name.starts_with(start)
  expect not end.is_empty() and name.ends_with(end)
  for cut in [start.size, name.size - end.size] { expect unicode.grapheme_start(name, cut) == cut }
}
