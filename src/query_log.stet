// Reads a query log, which is CSV with the columns `analyst` and `count`.
import csv
import unicode

// `line` is where the query starts in the log, counted from 1.
pub data Query { line: Int, analyst: Text, count: Int }

// The log holds true counts, which are sensitive, so a problem never quotes it.
pub type Problem = bad_csv(csv.ErrorKind) | missing_column | blank_analyst | bad_count

pub data InvalidLog { line: Int, problem: Problem }

InvalidLog is Shown {
  fn text(self) -> LogLine {
    match @problem {
      :bad_csv(kind) => "line {@line}: {kind.message()}"
      :missing_column => "line {@line}: the header needs the columns analyst and count"
      :blank_analyst => "line {@line}: the analyst is blank"
      :bad_count => "line {@line}: the count isn't a whole number that fits in 64 bits"
    }
  }
}

// Returns all the queries or fails, so that no budget is spent on a log that turns out to be bad.
pub fn parse(text: Str) -> List<Query> {
  read_rows(text) catch csv.ParseError(e) {
    fail InvalidLog { line: e.line, problem: :bad_csv(e.kind) }
  }
}

fn read_rows(text: Str) -> List<Query> {
  var rows = csv.named_reader(text, ',')
  rows.rename_columns(name => name.trim().lower_ascii())
  (some(analyst_at), some(count_at)) = (rows.names.find("analyst"), rows.names.find("count"))
    else fail InvalidLog { line: rows.line, problem: :missing_column }

  var queries = List<Query>()
  while rows.next() {
    line = rows.line
    analyst = unicode.trim(rows.row[analyst_at])
    if analyst.is_empty() { fail InvalidLog { line, problem: :blank_analyst } }
    count = rows.row[count_at].trim().to_int() else fail InvalidLog { line, problem: :bad_count }
    queries.push(Query { line, analyst, count })
  }

  queries
}
