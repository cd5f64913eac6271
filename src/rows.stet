// Reads the rows of a CSV file by column name, and says which line a problem is on.
import csv

pub data Problem { line: Int, message: Text }

pub data Row { line: Int, cells: List<Text> }

pub fn Row.problem(self, message: Str) -> Problem { Problem { line: @line, message } }

// Each row has the cells of `columns`, trimmed and in that order. Other columns are ignored.
pub fn read(text: Str, columns: [Str]) -> List<Row> {
  read_columns(text, columns) catch csv.ParseError(e) {
    fail Problem { line: e.line, message: "{e.kind.message()}" }
  }
}

fn read_columns(text: Str, columns: [Str]) -> List<Row> {
  // A named reader would refuse any two columns with one name, even those that are ignored.
  var reader = csv.reader(text, ',')
  names = if reader.next() { reader.row.map(name => name.trim().lower_ascii()) } else { [] }

  var positions = List<Int>()
  for column in columns {
    position = names.find_where(name => name == column)
      else fail Problem { line: 1, message: "the header has no column called \"{column}\"" }
    if names.count(name => name == column) > 1 {
      fail csv.ParseError { line: 1, kind: :duplicate_column }
    }

    positions.push(position)
  }

  var rows = List<Row>()
  while reader.next() {
    if reader.row.size != names.size {
      fail csv.ParseError { line: reader.line, kind: :wrong_cell_count }
    }

    cells: List<Text> = positions.map(position => copy reader.row[position].trim())
    if cells.any(cell => not cell.is_empty()) { rows.push(Row { line: reader.line, cells }) }
  }

  rows
}
