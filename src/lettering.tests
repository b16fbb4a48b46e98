test "text that fits at 8 units or more is only made smaller" {
  text = "a".repeat(each(0..=20))
  expect legible(text, 1, 20, 12, 88, 2).text() == fitted(text, 1, 20, 12, 88).text()
}

test "one letter more, and it's wrapped at 8 units" {
  expect legible("a".repeat(21), 1, 20, 12, 88, 2).text()
    == "<text x='1' y='15' font-size='8'>{"a".repeat(17)}</text>"
      + "<text x='1' y='24' font-size='8'>aaaa</text>"
}

test "lines break between words if they can, and only the last is cut short" {
  expect wrapped("one  two three", 400, 2) == ["one two", "three"]
  expect wrapped("one two three four", 400, 2) == ["one two", "three…"]
  expect wrapped("one two three", 400, 1) == ["one…"]
  expect wrapped("abcdefghijklnopqrstuv", 400, 2) == ["abcdefg", "hijkl…"]
}

test "an accent or an emoji is never cut in two" {
  letter = each("e\u{301}", "\u{1f469}\u{200d}\u{1f33e}", "\u{1f1ec}\u{1f1e7}")
  lines = wrapped(letter.repeat(20), 400, 2)
  expect lines.map(line => line.replace(letter, "")) == ["", "…"]
}

type Width = Int where 300 <= it <= 3000
type LineCount = Int where 1 <= it <= 5

test "any text is wrapped within its room, and is whole or else ends in an ellipsis" (
  words: List<Text>,
  width: Width,
  most_lines: LineCount,
) {
  text = words.join(" ")
  lines = wrapped(text, width, most_lines)
  expect lines.size <= most_lines and lines.all(line => guessed_width(line) <= width)
  (shown, whole) = (lines.join("").replace(" ", ""), unicode.words(text).join(""))
  if shown != whole {
    expect lines.size == most_lines
    expect shown.strip_suffix("…") is some(start) and whole.starts_with(start)
  }
}
