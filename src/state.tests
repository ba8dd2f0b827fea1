const quote_marks: List<Text> = [
  "'",
  "\"",
  "‘",
  "’",
  "‚",
  "‛",
  "“",
  "”",
  "„",
  "\u{201f}",
  "«",
  "»",
  "‹",
  "›",
  "ʼ",
  "´",
  "`",
]

// Each row has ways to type the same thing.
const lookalikes: List<List<Text>> = [
  ["a", "A", "ａ"],
  ["e", "E"],
  ["é", "É", "e\u{301}"],
  ["i", "I", "ı", "İ"],
  ["ss", "SS", "ß"],
  quote_marks + ["＇", "\u{ff02}", "\u{ff40}"],
  ["-", "–", "—", "\u{2011}"],
  ["."],
  ["家"],
]

const gaps: List<Text> = ["", " ", "  ", "\t", "\u{a0}", "\u{ad}", "\u{200b}", "\u{202a}"]

data Keystroke { row: u8, way: u8 = 0, gap: u8 = 0 }

fn row_of(stroke: Keystroke) -> Int { stroke.row % lookalikes.size }

fn identity_of(strokes: [Keystroke]) -> (Text, Text) {
  typed = strokes.map(stroke => {
    ways = lookalikes[row_of(stroke)]
    ways[stroke.way % ways.size] + gaps[stroke.gap % gaps.size]
  })

  name = Name.of(typed.join("")) else panic("it's short, and isn't blank")
  Details { name, property: name }.identity()
}

test "names are the same just when they read the same" (strokes: [Keystroke; 6], slip: Keystroke) {
  expect identity_of(strokes) == identity_of(strokes.map(it => Keystroke { row: it.row }))
  for position, stroke in strokes {
    var other = copy strokes
    other[position] = slip
    expect (identity_of(other) == identity_of(strokes)) == (row_of(slip) == row_of(stroke))
  }
}

fn is_same(one: Name, other: Name) -> Bool {
  Details { name: one, property: one }.identity()
    == Details { name: other, property: other }.identity()
}

// The last letter has no form with its accent built in.
test "every quote mark is one mark, which is neither an accent nor nothing" {
  (mark, letter) = (each(quote_marks), each("O", "e", "é", "7", "и"))
  expect is_same("{mark}{letter}{mark}s {mark}", "'{letter}'s'")
  expect not is_same("{letter}{mark}s", "{letter}s")
  expect not is_same("{letter}{mark}s", "{letter}\u{301}s")
}

test "a space between two numbers tells properties apart" {
  at_12 = Details { name: "Ada Finch", property: "12 3rd Street" }
  expect at_12.identity() != Details { ..at_12, property: "1 23rd Street" }.identity()
  expect at_12.identity() == Details { ..at_12, property: " 12  3 rd street" }.identity()
}
