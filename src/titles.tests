// Each row has the ways to type one letter, and no two rows are the same letter.
const letters: List<List<Text>> = [
  ["i", "I", "ı", "İ", "I\u{307}", "i\u{307}"],
  ["î", "Î", "i\u{302}", "ı\u{302}", "İ\u{302}"],
  ["ị", "Ị", "ı\u{323}", "İ\u{323}"],
  ["c", "C"],
  ["ç", "Ç", "c\u{327}", "C\u{327}"],
  ["g", "G"],
  ["ğ", "Ğ", "g\u{306}", "G\u{306}"],
  ["s", "S"],
  ["ş", "Ş", "s\u{327}", "S\u{327}"],
  ["z", "Z"],
  ["ż", "Ż", "z\u{307}", "Z\u{307}"],
  ["σ", "ς", "Σ"],
  ["2"],
  ["²"],
  ["-"],
]

const margins: List<Text> = ["", " ", "  ", "\t", "\u{a0}", "\u{3000}"]

test "two letters have the same key exactly when they're the same letter" {
  (one, other) = (each(0..letters.size), each(0..letters.size))
  for typed in letters[one] {
    for retyped in letters[other] {
      expect (title_key(typed) == title_key(retyped)) == (one == other)
    }
  }
}

data Keystroke { letter: u8, way: u8, other_way: u8 }

fn Keystroke.typed(self, way: u8) -> Text {
  ways = letters[Int(@letter) % letters.size]
  ways[Int(way) % ways.size]
}

test "a title keeps its key however it's typed, and loses it with any letter" (
  strokes: List<Keystroke>,
  margin: u8,
) {
  typed = strokes.map(stroke => stroke.typed(stroke.way))
  retyped = strokes.map(stroke => stroke.typed(stroke.other_way)).join("")
  spaces = margins[Int(margin) % margins.size]
  key = title_key("{spaces}{retyped}{spaces}")
  expect title_key(typed.join("")) == key
  for at in 0..typed.size {
    expect title_key((typed[..at] + typed[at + 1..]).join("")) != key
  }
}

expect title_key("Kara Sevda") != title_key("Kara  Sevda")
expect title_key("Kara Sevda") != title_key("KaraSevda")
