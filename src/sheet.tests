import random

// Returns the `id` of each row that's read, or none if the file is refused. Every other column is
// listed, however quotes have changed its heading.
fn ids_in(text: Str) -> List<Text>? {
  var ids = List<Text>()
  reader = open(text, ["id"]) catch _ { return none }
  ignored = List.filled_by(reader.names.size, at => column_name(reader, at))
  _ = each_row(text, ["id"], ignored, row => ids.push(row.cell("id"))) catch _ { return none }
  ids
}

fn file_of(rows: [List<Text>]) -> Text { rows.map(row => row.join(",") + "\n").join("") }

test "wherever stray quotes fall, every line is read or the file is refused" (seed: u64) {
  var rng = random.new(seed)
  for _ in 0..200 {
    width = 2 + rng.below(3)
    id_at = rng.below(width)
    var rows = List.filled_by(2 + rng.below(4), line => {
      List.filled_by(width, at => if at != id_at {
        "x{at}"
      } else if line == 0 {
        "id"
      } else {
        "{line}"
      })
    })

    ids: List<Text> = rows[1..].map(row => row[id_at])
    expect ids_in(file_of(rows)) == ids

    for _ in 0..1 + rng.below(4) {
      edit cell = rows[rng.below(rows.size)][rng.below(width)]
      cell = match rng.below(3) {
        0 => "\"{cell}"
        1 => "{cell}\""
        else => "\""
      }
    }

    // Quotes may have blanked a whole row, which then doesn't count.
    filled_count = rows[1..].count(row => row.any(cell => cell != `""`))
    if ids_in(file_of(rows)) is some(read) { expect read.size == filled_count }
  }
}

test "a note may have several lines, and commas too if they're too few for a row" {
  expect ids_in("id,a,note\n1,,\"Gate code,\nside door\"\n2,,\"a, b, c\"\n") == ["1", "2"]
}

test "a hidden row's commas may be shared between cells" {
  expect ids_in("a,b,c,id\nx,x,\"x,1\nx,\",\",2\"\n") is none
}

data Column { is_headed: Bool, cells: [Bool; 3] }

test "every column is used, named as unused, or has nothing in it" (others: List<Column>) {
  var rows: List<List<Text>> = [["id"], ["1"], ["2"], ["3"]], expected = List<Text>()
  for at, column in others {
    rows[0].push(if column.is_headed { "x{at}" } else { "" })
    for line, is_filled in column.cells {
      rows[line + 1].push(if is_filled { "Ave" } else { " " })
    }

    if column.cells.has(true) {
      expected.push(if column.is_headed { "x{at}" } else { "column {at + 2}" })
    }
  }

  expect each_row(file_of(rows), ["id"], expected, _ => {}) succeeds
  _ = each_row(file_of(rows), ["id"], [], _ => {}) catch e {
    expect e.mistakes.size == 1 and e.mistakes[0].message.contains(": {expected.join(", ")}. ")
    return
  }

  expect expected.is_empty()
}

test "headings that are only spaces aren't repeats of each other" {
  expect ids_in("id, , ,,\n1,,x,,\n") == ["1"]
}
