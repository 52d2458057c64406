// Reads CSV a line at a time, and finds the cells of each row by their columns' names.
import csv

// Damage is a wrong number of cells, or a value that's empty, unreadable or out of range.
pub data BadRow { message: Text, is_damage: Bool = false }

pub fn damaged(take message: Text) -> BadRow { BadRow { message, is_damage: true } }

// Whether spaces around a column's name, or around a quoted cell, count.
pub type Spaces = count | are_padding

pub unique type Sheet {
  lines: csv.LineReader,
  separator: csv.Separator,
  spaces: Spaces,
  columns: List<Text>,              // those that are read
  places: Map<Text, Size> = Map(),  // where the header has each of them
}

// A column that isn't read may repeat a name. `read_header` sees to the others.
pub fn Sheet.new(take columns: List<Text>, separator: csv.Separator, spaces: Spaces) -> Sheet {
  options = csv.Options {
    separator,
    leniency: csv.Leniency { trim_around_quotes: spaces is :are_padding },
    header_rules: csv.HeaderRules { duplicate_names: :first },
  }

  Sheet { lines: csv.named_line_reader_with(options), separator, spaces, columns }
}

// Returns whether the line ends a row. The header doesn't, nor does a blank line or one that ends
// inside quotes.
pub fn Sheet.add_line(edit self, line: [u8]) -> Bool {
  had_header = not @lines.names.is_empty()

  // Bytes that aren't UTF-8 only matter in a column that's read, where they fit no value.
  match @lines.add_line(concat([line.utf8_lossy(), "\n"])) {
    :row => return true
    :invalid(kind) => fail BadRow {
      message: "{kind.message()}",
      is_damage: kind is :wrong_cell_count,
    }
    :need_input => {}
  }

  if not had_header and not @lines.names.is_empty() { @read_header() }
  false
}

pub fn Sheet.finish(self) {
  if @lines.is_mid_row() { fail BadRow { message: "the log ends inside quotes" } }
  if @lines.names.is_empty() { fail BadRow { message: "the log has no header" } }
}

// The cell of the latest row, without the spaces around it.
pub fn Sheet.cell(self, column: Str) -> Str { @lines.row[@place(column)].trim() }

// The same of a damaged row, or none if it was cut short before that cell, or has too many to tell
// which it is.
pub fn Sheet.surviving_cell(self, column: Str) -> Text? {
  cells = try @all_cells()
  if cells.size > @lines.names.size { return none }
  (try cells.get(@place(column))).trim()
}

pub fn Sheet.is_short(self) -> Bool {
  @all_cells() is some(cells) and cells.size < @lines.names.size
}

// Whether the latest row has this word in a cell, and too many or too few to tell the column.
pub fn Sheet.has_stray(self, word: Str) -> Bool {
  cells = @all_cells() else return false
  cells.size != @lines.names.size and cells.any(cell => cell.trim().equals_no_case_ascii(word))
}

fn Sheet.place(self, column: Str) -> Size {
  @places.get(column) else panic("the header was checked")
}

// Whether the latest row may really be several, since a quote that was left open took in the lines
// after it.
pub fn Sheet.may_hide_rows(self) -> Bool {
  cells = @all_cells() else return @lines.raw_lines().count(byte => byte == '\n') > 1
  cells.any(cell => {
    cell.has('\n') and cell.bytes.count(byte => byte == @separator) >= @lines.names.size - 1
  })
}

// The cells of the latest row, however many it has, or none if its quotes are wrong.
fn Sheet.all_cells(self) -> List<Text>? {
  rows = csv.rows(@lines.raw_lines().utf8_lossy(), @separator) catch csv.ParseError(_) {
    return none
  }

  rows.first()
}

fn Sheet.read_header(edit self) {
  for column in @columns {
    place = @lines.names.find_where(name => is_named(name, column, @spaces))
      else fail BadRow { message: "the header has no column {column}" }
    if @lines.names[place + 1..].any(name => is_named(name, column, @spaces)) {
      fail BadRow { message: "the header has more than one column {column}" }
    }

    @places[column] = place
  }
}

fn is_named(name: Str, column: Str, spaces: Spaces) -> Bool {
  if spaces is :count { name == column } else { name.trim() == column.trim() }
}
