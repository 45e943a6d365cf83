// Reads the rows of a CSV file, and words what's wrong with a cell.
import csv
import ./clock { Amount, Minute }

// A mistake in the plan, with a message that says where it is.
pub data Invalid { message: Text }

pub type Row { file: Str, reader: read csv.Reader }
  // The harm to rule out: a line of the plan is read as part of another line's cell.
  claim every cell in @reader.row { not cell.has('\n') and not cell.has('\r') }

pub fn invalid_line(file: Str, line: Int, reason: Str) -> Invalid {
  Invalid { message: "{file}:{line}: {reason}" }
}

const line_break_reason = "a cell holds a line break, or has a stray quote"

// CSV lets a quoted cell run over several lines, so two ditto marks would hide the rows between.
fn refuse_line_breaks(file: Str, line: Int, cells: [Text]) {
  if cells.any(cell => cell.has('\n') or cell.has('\r')) {
    fail invalid_line(file, line, line_break_reason)
  }
}

// A stray quote may not upset the reader until a later line than the one that its row starts on.
fn malformed(file: Str, starts: Int, error: csv.ParseError) -> Invalid {
  if error.line > starts { return invalid_line(file, starts, line_break_reason) }
  invalid_line(file, starts, "{error.kind.message()}")
}

fn headings_line(text: Str) -> Int {
  at = text.trim_prefix("\u{feff}").lines().find_where(line => not line.is_empty())
  (at else panic("headings that are wrong aren't empty")) + 1
}

fn current_row(file: Str, reader: csv.Reader) -> Row {
  refuse_line_breaks(file, reader.line, reader.row)
  Row { file, reader }
}

// Every one of `columns` has to be there, even if its cells may be blank, so that a misspelled
// heading can't switch a limit off. Other columns, and rows that are wholly blank, are ignored.
pub fn each_row(file: Str, text: Str, columns: [Str], handle: fn(Row) fails Invalid) {
  var reader = csv.named_reader(text, ',') catch e { fail malformed(file, headings_line(text), e) }
  {
    refuse_line_breaks(file, reader.line, reader.names)
    reader.rename_columns(name => name.trim().lower_ascii())
    for column in columns {
      if not reader.names.has(column) {
        fail Invalid { message: "{file}: there's no column \"{column}\"" }
      }
    }

    while reader.next() {
      row = current_row(file, reader)
      if not reader.row.all(cell => cell.is_blank()) { handle(row) }
    }
  } catch csv.ParseError(e) {
    fail malformed(file, reader.line, e)
  }
}

pub fn Row.line(self) -> Size { @reader.line }

pub fn Row.invalid(self, reason: Str) -> Invalid { invalid_line(@file, @line(), reason) }

pub fn Row.cell(self, column: Str) -> Str {
  (@reader.get(column) else panic("each_row was given this column")).trim()
}

pub fn Row.is_blank(self, column: Str) -> Bool { @cell(column).is_empty() }

pub fn Row.expected(self, column: Str, what: Str) -> Invalid {
  found = if @is_blank(column) { "blank" } else { "\"{@cell(column)}\"" }
  @invalid("{column} is {found}, but should be {what}")
}

// A name is printed in the report, so it can't hold anything that would disturb a terminal.
pub fn Row.name(self, column: Str) -> Text {
  name = @cell(column)
  if name.is_empty() or name.char_list().any(c => c.is_unsafe_to_print()) {
    fail @expected(column, "a name")
  }

  name
}

pub fn Row.time(self, column: Str) -> Minute {
  clock.parse_time(@cell(column)) else fail @expected(column, "a UTC time such as 2027-01-11 06:30")
}

pub fn Row.time_of_day(self, column: Str) -> Amount {
  clock.parse_time_of_day(@cell(column)) else fail @expected(column, "a time of day such as 06:30")
}

pub fn Row.length(self, column: Str) -> Amount {
  clock.parse_length(@cell(column))
    else fail @expected(column, "hours such as 600 or 599:45, up to 71582788:15")
}

pub fn Row.count(self, column: Str) -> Amount {
  clock.parse_amount(@cell(column)) else fail @expected(column, "a whole number up to 4294967295")
}
