// Reads a query log, which is CSV with the columns `analyst` and `count`.
import csv
import unicode

// A name has something to see, so that each row of the ledger says who spent it.
pub type Name = Text where is_visible(it)

fn is_visible(name: Str) -> Bool {
  name.chars.any(c => not c.is_space() and not unicode.is_default_ignorable(c))
}

// `line` is where the query starts in the log, counted from 1.
pub data Query { line: Int, analyst: Name, count: Int }

// The log holds true counts, which are sensitive, so a problem never quotes it.
pub type Problem =
  | bad_csv(csv.ErrorKind)
  | missing_column
  | blank_analyst
  | runaway_analyst
  | bad_count

pub data InvalidLog { line: Int, problem: Problem }

InvalidLog is Shown {
  fn text(self) -> LogLine {
    match @problem {
      :bad_csv(kind) => "line {@line}: {kind.message()}"
      :missing_column => "line {@line}: the header needs the columns analyst and count"
      :blank_analyst => "line {@line}: the analyst is blank"
      :runaway_analyst => "line {@line}: a quote in the analyst's name runs on into another row"
      :bad_count => "line {@line}: the count isn't a whole number that fits in 64 bits"
    }
  }
}

// How many cells each row has, and which two of them are read.
data Columns { size: Size, analyst_at: Size, count_at: Size }
  where analyst_at < size and count_at < size

// Returns all the queries or fails, so that no budget is spent on a log that turns out to be bad.
pub fn parse(text: Str) -> List<Query> {
  claim never panics

  // The rows are those of `text`, and the columns are the ones that its header gives.
  claim before csv.reader(source, _) { source == text }
  claim before read_queries(rows, columns) {
    last read_header(advanced) returned found and identical(rows, advanced) and columns == found
  }

  // No row is skipped before the queries are read, and none is dropped after.
  claim never uses csv.Reader.next except [read_header, read_queries]
  claim read_header.calls.size <= 1 and read_queries.calls.size <= 1
  claim if succeeds { last read_queries returned queries and result == queries }

  read_rows(text) catch csv.ParseError(e) {
    fail InvalidLog { line: e.line, problem: :bad_csv(e.kind) }
  }
}

// csv.named_reader won't do, since it refuses a repeated name even among the ignored columns.
fn read_rows(text: Str) -> List<Query> {
  var rows = csv.reader(text, ',')
  columns = read_header(edit rows)
  read_queries(edit rows, columns)
}

fn read_header(edit rows: csv.Reader) -> Columns {
  claim csv.Reader.next.calls.size == 1
  claim if succeeds {
    result.size == rows.row.size
      and is_heading(rows.row[result.analyst_at], "analyst")
      and is_heading(rows.row[result.count_at], "count")
  }

  if not rows.next() {
    fail InvalidLog { line: rows.line, problem: :missing_column }
  }

  analyst_at = find_column(rows, "analyst")
  count_at = find_column(rows, "count")
  Columns { size: rows.row.size, analyst_at, count_at }
}

// Finds the one cell of the current row that has this name.
fn find_column(rows: csv.Reader, name: Str) -> Size {
  claim if succeeds {
    result < rows.row.size and is_heading(rows.row[result], name)
  }

  line = rows.line
  at = rows.row.find_where(cell => is_heading(cell, name))
    else fail InvalidLog { line, problem: :missing_column }
  if rows.row[at + 1..].any(cell => is_heading(cell, name)) {
    fail InvalidLog { line, problem: :bad_csv(:duplicate_column) }
  }

  at
}

fn is_heading(cell: Str, name: Str) -> Bool { cell.trim().equals_no_case_ascii(name) }

fn read_queries(edit rows: csv.Reader, columns: Columns) -> List<Query> {
  // Each row that's left makes one query, and all of them are returned in order.
  claim before read_query(current, used) {
    last csv.Reader.next(advanced) returned true
      and identical(current, advanced)
      and csv.Reader.next.calls.size == read_query.calls.size + 1
      and used == columns
  }

  claim if succeeds {
    result == read_query.calls.filter_map(call => call.result)
      and csv.Reader.next.calls.size == result.size + 1
      and last csv.Reader.next returned false
  }

  var queries = List<Query>()
  while rows.next() {
    invariant csv.Reader.next.calls.size == queries.size and read_query.calls.size == queries.size

    if rows.row.size != columns.size {
      fail InvalidLog { line: rows.line, problem: :bad_csv(:wrong_cell_count) }
    }

    queries.push(read_query(rows, columns))
  }

  queries
}

// Reads the current row. The count has to be just what's written there, as the noise assumes.
fn read_query(rows: csv.Reader, columns: Columns) -> Query {
  require rows.row.size == columns.size
  spec cell = rows.row[columns.analyst_at]
  spec name = unicode.trim(cell)
  spec number = rows.row[columns.count_at].trim().to_int()
  claim succeeds == (is_visible(name) and not spans_rows(cell) and number is not none)
  claim if succeeds {
    result.line == rows.line and result.analyst == name and number == result.count
  }

  line = rows.line
  analyst_cell = rows.row[columns.analyst_at]
  count_cell = rows.row[columns.count_at]
  if spans_rows(analyst_cell) { fail InvalidLog { line, problem: :runaway_analyst } }
  analyst = Name.of(unicode.trim(analyst_cell))
    else fail InvalidLog { line, problem: :blank_analyst }
  count = count_cell.trim().to_int() else fail InvalidLog { line, problem: :bad_count }
  Query { line, analyst, count }
}

// Stray quotes in two rows make one cell of all that's between them, which includes a true count.
// Names are printed, so such a cell mustn't become one.
fn spans_rows(cell: Str) -> Bool { cell.has(',') and cell.chars.any(is_line_break) }

// The CSV reader only ends a row at LF or CR LF, but the log's author may have used any of these.
fn is_line_break(c: Char) -> Bool {
  c is '\n' | '\u{B}' | '\u{C}' | '\r' | '\u{85}' | '\u{2028}' | '\u{2029}'
}
