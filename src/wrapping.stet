// SVG doesn't wrap text, so lines are broken here.

// Breaks at spaces, and inside a word only if it's longer than a line.
pub fn wrap(text: Str, columns: Int) -> List<Text> {
  require columns > 0

  var lines = List<Text>(), room = 0
  for word in text.words() {
    for piece in word.char_list().chunks(columns) {
      if piece.size < room {
        lines[lines.size - 1].push(' ')
        room -= 1
      } else {
        lines.push("")
        room = columns
      }

      for char in piece { lines[lines.size - 1].push_char(char) }
      room -= piece.size
    }
  }

  lines
}

expect wrap("7 × 6 = 42. Write 2.", 11) == ["7 × 6 = 42.", "Write 2."]
expect wrap("is 1234567 so", 5) == ["is", "12345", "67 so"]

test "wrapping loses nothing, and no line is too long" (text: Text, extra: u8) {
  lines = wrap(text, Int(extra) + 1)
  expect lines.all(line => line.char_count() <= Int(extra) + 1)
  expect lines.join("").replace(" ", "") == text.words().list().join("")
}
