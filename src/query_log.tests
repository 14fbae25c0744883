test "columns are found by name, and others are ignored" {
  log = "Count,question, Analyst\r\n 12 ,\"smokers, over 60\",ann\r\n\r\n-3,change, Bo Li \r\n"
  expect parse(log) == [
    Query { line: 2, analyst: "ann", count: 12 },
    Query { line: 4, analyst: "Bo Li", count: -3 },
  ]
}

expect parse("analyst,count\n").is_empty()

test "ignored columns can share a name, as they do after a join" {
  log = "id,analyst,id,count\n1,ann,2,12\n"
  expect parse(log) == [Query { line: 2, analyst: "ann", count: 12 }]
}

type OtherName = id | note | counts

// Each column has a place, a name or none, whether that's in capitals, and a cell.
test "other columns make no difference" (others: List<(u8, OtherName?, Bool, Text)>) {
  var header: List<Text> = ["analyst", "count"], row: List<Text> = ["ann", "12"]
  for (place, other, is_upper, cell) in others {
    at = Int(place) % (header.size + 1)
    name = other?.name else ""
    header.insert(at, if is_upper { name.upper_ascii() } else { name })
    row.insert(at, cell)
  }

  var log = csv.Writer.for_programs(',')
  log.write_row(header)
  log.write_row(row)
  expect parse(log.take_text()) == [Query { line: 2, analyst: "ann", count: 12 }]
}

test "a name can have a comma, and an ignored cell can have line breaks too" {
  expect parse("analyst,question,count\n\"Li, Bo\",\"smokers,\nover 60\",12\n\"ann\n\",,3\n") == [
    Query { line: 2, analyst: "Li, Bo", count: 12 },
    Query { line: 4, analyst: "ann", count: 3 },
  ]
}

// A log that's pasted together may end each row in a different way.
const line_endings: List<Text> = [
  "\n",
  "\r\n",
  "\r",
  "\n\r",
  "\u{B}",
  "\u{C}",
  "\u{85}",
  "\u{2028}",
  "\u{2029}",
]

// Only the counts have a 7 in them. A name is all of a row that's ever printed or kept.
test "however its rows end, no two stray quotes make a count part of a name" {
  (header, row) = each(
    ("analyst,count", "a,7"),
    ("count,analyst", "7,a"),
    ("note,analyst,count", "n,a,7"),
    ("count,analyst,note", "7,a,n"),
  )
  for first_ending in line_endings {
    for second_ending in line_endings {
      rows = "{row}{first_ending}{row}{second_ending}{row}\n".char_list()
      for second in 0..=rows.size {
        for first in 0..=second {
          var damaged = copy rows
          damaged.insert(second, '"')
          damaged.insert(first, '"')
          queries = parse("{header}\n" + damaged.map(c => "{c}").join("")) catch _ { continue }
          expect queries.filter(query => query.analyst.has('7')) == []
        }
      }
    }
  }
}

test "a log needs its header" {
  log = each("", "ann,12\n", "analyst,total\nann,12\n")
  expect parse(log) fails InvalidLog { line: 1, problem: :missing_column }
}

test "a count has to be a whole number" {
  count = each("", "1.5", "many", "9223372036854775808")
  expect parse("analyst,count\nann,1\nbo,{count}\n") fails InvalidLog {
    line: 3,
    problem: :bad_count,
  }
}

test "other bad rows are refused with their line" {
  expect parse("analyst,count\n ,1\n") fails InvalidLog { line: 2, problem: :blank_analyst }
  expect parse("analyst,count\n{each("ann,1,000", "ann")}\n") fails InvalidLog {
    line: 2,
    problem: :bad_csv(:wrong_cell_count),
  }

  expect parse("analyst,count,{each("Count", " analyst")}\n") fails InvalidLog {
    line: 1,
    problem: :bad_csv(:duplicate_column),
  }
}

test "a name with nothing to see is blank" {
  name = each("\u{200E}", "\u{200B}", "\u{FEFF}", "\u{3164}", "\u{200F} \u{2060}")
  expect parse("analyst,count\n{name},1\n") fails InvalidLog { line: 2, problem: :blank_analyst }
}

test "a name that can be seen keeps its invisible characters" {
  name = each("\u{200F}דנה", "علی\u{200C}رضا", "葛\u{E0100}")
  expect parse("analyst,count\n{name},1\n") == [Query { line: 2, analyst: name, count: 1 }]
}

test "every count is read back as it was written" (counts: List<Int>) {
  log = "analyst,count\n" + counts.map(count => "ann,{count}\n").join("")
  expect parse(log).map(query => query.count) == counts
}

test "a damaged log is read or refused, without a panic" (position: u16, new_byte: u8?) {
  var log = copy "analyst,count\n\"Li, Bo\",12\r\nann,-3\n".bytes
  at = Int(position) % log.size
  if new_byte is some(byte) { log[at] = byte } else { log.truncate(at) }

  queries = parse(log.utf8_lossy()) catch _ { return }
  expect queries.all(query => not query.analyst.is_blank())
}
