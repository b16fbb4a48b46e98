// Text that has to fit, since users choose the names and the habits.
import markup
import unicode

// The text is made smaller if it would be wider than `room`. It takes its colour, weight and anchor
// from the group that it's in.
pub fn fitted(text: Str, x: Int, y: Int, size: Int, room: Int) -> Html {
  // A viewer's fonts can't be measured from here, so this is a guess, in hundredths of the size.
  narrow = text.bytes.count(letter => letter is 'a'..='l' | 'n'..='v' | 'x'..='z' | '0'..='9')
  thin = text.bytes.count(letter => letter is ' ' | '.' | ',' | '\'' | '!')
  width = narrow * 55 + thin * 30 + (unicode.display_width(text) - narrow - thin) * 90
  fitting = F64(min(size * 100, room * 10_000 / max(width, 1))) / 100.0
  "<text x='{x}' y='{y}' font-size='{fitting}'>{text}</text>"
}

expect fitted("a&b", 1, 2, 10, 99).text() == "<text x='1' y='2' font-size='10'>a&amp;b</text>"
expect fitted("a".repeat(40), 1, 2, 10, 110).text().contains("font-size='5'")
