// Reads a query log, which is CSV with the columns `analyst` and `count`.
import csv
import unicode

// A name has something to see, so that each row of the ledger says who spent it.
pub type Name = Text where is_visible(it)

fn is_visible(name: Str) -> Bool {
  name.chars.any(c => not c.is_space() and not unicode.is_default_ignorable(c))
}

// `line` is where the query starts in the log, counted from 1.
pub data Query { line: Int, analyst: Name, count: Int }

// The log holds true counts, which are sensitive, so a problem never quotes it.
pub type Problem =
  | bad_csv(csv.ErrorKind)
  | missing_column
  | blank_analyst
  | runaway_analyst
  | bad_count

pub data InvalidLog { line: Int, problem: Problem }

InvalidLog is Shown {
  fn text(self) -> LogLine {
    match @problem {
      :bad_csv(kind) => "line {@line}: {kind.message()}"
      :missing_column => "line {@line}: the header needs the columns analyst and count"
      :blank_analyst => "line {@line}: the analyst is blank"
      :runaway_analyst => "line {@line}: a quote in the analyst's name runs on into another row"
      :bad_count => "line {@line}: the count isn't a whole number that fits in 64 bits"
    }
  }
}

// Returns all the queries or fails, so that no budget is spent on a log that turns out to be bad.
pub fn parse(text: Str) -> List<Query> {
  claim never panics

  // The rows are those of `text`, and the columns are the ones with the right names.
  claim before csv.named_reader(source, _, _) { source == text }
  claim before read_queries(rows, analyst_at, count_at) {
    rows.names.get(analyst_at) == "analyst" and rows.names.get(count_at) == "count"
  }

  // No row is skipped before the queries are read, and none is dropped after.
  claim never uses csv.Reader.next except [csv.named_reader, read_queries]
  claim read_queries.calls.size <= 1
  claim if succeeds { last read_queries returned queries and result == queries }

  read_rows(text) catch csv.ParseError(e) {
    fail InvalidLog { line: e.line, problem: :bad_csv(e.kind) }
  }
}

fn read_rows(text: Str) -> List<Query> {
  var rows = csv.named_reader(text, ',')
  rows.rename_columns(name => name.trim().lower_ascii())
  (some(analyst_at), some(count_at)) = (rows.names.find("analyst"), rows.names.find("count"))
    else fail InvalidLog { line: rows.line, problem: :missing_column }

  read_queries(edit rows, analyst_at, count_at)
}

fn read_queries(edit rows: csv.Reader, analyst_at: Size, count_at: Size) -> List<Query> {
  require analyst_at < rows.names.size and count_at < rows.names.size

  // Each row that's left makes one query, and all of them are returned in order.
  claim before read_query(current, analyst_column, count_column) {
    last csv.Reader.next(advanced) returned true
      and identical(current, advanced)
      and csv.Reader.next.calls.size == read_query.calls.size + 1
      and analyst_column == analyst_at
      and count_column == count_at
  }

  claim if succeeds {
    result == read_query.calls.filter_map(call => call.result)
      and csv.Reader.next.calls.size == result.size + 1
      and last csv.Reader.next returned false
  }

  var queries = List<Query>()
  while rows.next() {
    invariant csv.Reader.next.calls.size == queries.size and read_query.calls.size == queries.size
    invariant queries == read_query.calls.filter_map(call => call.result)

    queries.push(read_query(rows, analyst_at, count_at))
  }

  queries
}

// Reads the current row. The count has to be just what's written there, as the noise assumes.
fn read_query(rows: csv.Reader, analyst_at: Size, count_at: Size) -> Query {
  require analyst_at < rows.row.size and count_at < rows.row.size
  spec name = unicode.trim(rows.row[analyst_at])
  spec number = rows.row[count_at].trim().to_int()
  claim succeeds
    == (is_visible(name) and not spans_rows(rows.row[analyst_at]) and number is not none)
  claim if succeeds {
    result.line == rows.line and result.analyst == name and number == result.count
  }

  line = rows.line
  if spans_rows(rows.row[analyst_at]) { fail InvalidLog { line, problem: :runaway_analyst } }
  analyst = Name.of(unicode.trim(rows.row[analyst_at]))
    else fail InvalidLog { line, problem: :blank_analyst }
  count = rows.row[count_at].trim().to_int() else fail InvalidLog { line, problem: :bad_count }
  Query { line, analyst, count }
}

// Stray quotes in two rows make one cell of all that's between them, which includes a true count.
// Names are printed, so such a cell mustn't become one.
fn spans_rows(cell: Str) -> Bool { cell.has('\n') and cell.has(',') }
