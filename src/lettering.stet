// Text that has to fit, since users choose the names and the habits.
import markup
import unicode

const smallest_legible = 8
pub const line_spacing = 9

// A viewer's fonts can't be measured from here, so this is a guess, in hundredths of the size.
fn guessed_width(text: Str) -> Int {
  narrow = text.bytes.count(letter => letter is 'a'..='l' | 'n'..='v' | 'x'..='z' | '0'..='9')
  thin = text.bytes.count(letter => letter is ' ' | '.' | ',' | '\'' | '!')
  narrow * 55 + thin * 30 + (unicode.display_width(text) - narrow - thin) * 90
}

fn lettered(text: Str, x: Int, y: Int, size: F64) -> Html {
  "<text x='{x}' y='{y}' font-size='{size}'>{text}</text>"
}

// The text is made smaller if it would be wider than `room`. It takes its colour, weight and anchor
// from the group that it's in.
pub fn fitted(text: Str, x: Int, y: Int, size: Int, room: Int) -> Html {
  fitting = min(size * 100, room * 10_000 / max(guessed_width(text), 1))
  lettered(text, x, y, F64(fitting) / 100.0)
}

expect fitted("a&b", 1, 2, 10, 99).text() == "<text x='1' y='2' font-size='10'>a&amp;b</text>"
expect fitted("a".repeat(40), 1, 2, 10, 110).text().contains("font-size='5'")

// The same, but it's never too small to read. What would be is wrapped, and cut short if need be.
pub fn legible(text: Str, x: Int, y: Int, size: Int, room: Int, most_lines: Int) -> Html {
  if guessed_width(text) * smallest_legible <= room * 100 { return fitted(text, x, y, size, room) }

  // The widest letters are an eighth more than the guess, so these lines keep some room spare.
  lines = wrapped(text, room * 85 / smallest_legible, most_lines)

  // Their middle is where one line's would have been.
  first = y - (size - smallest_legible) * 3 / 8 - (lines.size - 1) * line_spacing / 2
  Html.join(List.filled_by(lines.size, at => {
    lettered(lines[at], x, first + at * line_spacing, F64(smallest_legible))
  }))
}

// No line's guessed width is more than `width`.
fn wrapped(text: Str, width: Int, most_lines: Int) -> List<Text> {
  spaced = unicode.words(text).join(" ")
  var lines = List<Text>(), rest = spaced[..]
  while guessed_width(rest) > width {
    if lines.size + 1 >= most_lines {
      return lines + ["{first_line(rest, width - guessed_width("…"))}…"]
    }

    line = first_line(rest, width)
    lines.push(line)
    rest = rest[line.size..].trim_start()
  }

  lines + [rest]
}

// As many words as fit, or else as much of the first word as does.
fn first_line(text: Str, width: Int) -> Str {
  var end = 0, used = 0, word_end: Int? = none
  for letter in unicode.graphemes(text) {
    if letter == " " { word_end = end }
    used += guessed_width(letter)
    if used > width { return text[..word_end else end] }
    end += letter.size
  }

  text
}
