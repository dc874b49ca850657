// Reads the CSV of conditions that `estimate` is asked about.
import csv
import system
import ./space { Axis }

// `values` has the row's conditions, in the campaign's order of axes.
pub data Query { cells: List<Text>, values: List<F64> }

pub data Queries { header: List<Text>, rows: List<Query> }

pub type Problem =
  | missing_axis(Text)
  | repeated_axis(Text)
  | not_csv(line: Int, csv.ErrorKind)
  | wrong_cell_count(line: Int)
  | not_a_number(line: Int, axis: Text)

Problem is Shown {
  fn text(self) -> LogLine {
    match self {
      :missing_axis(axis) => "the header doesn't name the axis {axis}"
      :repeated_axis(axis) => "the header names the axis {axis} more than once"
      :not_csv(line, kind) => "line {line}: {kind.message()}"
      :wrong_cell_count(line) => "line {line} doesn't have as many cells as the header"
      :not_a_number(line, axis) => "line {line}: {axis} isn't a finite number"
    }
  }
}

pub fn parse(contents: [u8], axes: [Axis]) -> Queries {
  var queries = Queries { header: [], rows: [] }, columns = List<Size>()
  for_each_row(contents, (line, cells) => {
    if queries.header.is_empty() {
      columns = axes.map(axis => find_column(cells, axis.name))
      queries.header = cells
      return
    }

    if cells.size != queries.header.size { fail Problem.wrong_cell_count(line) }
    values = List.filled_by(axes.size, index => {
      cells[columns[index]].trim().to_float() else fail Problem.not_a_number(line, axes[index].name)
    })

    queries.rows.push(Query { cells, values })
  })

  if queries.header.is_empty() { fail Problem.missing_axis(axes[0].name) }
  queries
}

fn find_column(header: [Text], axis: Str) -> Size {
  if header.count(name => name.trim() == axis) > 1 { fail Problem.repeated_axis(axis) }
  header.find_where(name => name.trim() == axis) else fail Problem.missing_axis(axis)
}

// Passes on each row as it's read, with the line that it starts on, so that the first bad line is
// the one that's named, whatever is wrong with it.
fn for_each_row(contents: [u8], handle: fn(Int, [Text]) fails Problem) {
  var reader = csv.line_reader(',')
  reader.max_row_bytes = system.no_limit

  // A shell's $(...) leaves the CR of a last CR LF.
  for line in (contents.strip_suffix("\r") else contents).split_inclusive('\n') {
    match reader.add_line(line) {
      :row if reader.row is [cell] and cell.is_blank() and not line.has('"') => {}
      :row => handle(reader.line, reader.row)
      :need_input => {}
      :invalid(kind) => fail Problem.not_csv(reader.line, kind)
    }
  }

  if reader.end() is :invalid(kind) { fail Problem.not_csv(reader.line, kind) }
}
