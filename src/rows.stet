// Reads the rows of one CSV file, and says where a bad one is.
import csv

pub data File { name: Str, text: Str }

// What's wrong with one row. `each_row` adds the file and the line.
pub data BadRow { problem: Text }

pub data BadInput { file: Text, line: Int, problem: Text }

pub BadInput is Shown {
  fn text(self) -> Text { "{@file}, line {@line}: {@problem}" }
}

// Every field of T needs a column, even if all its cells are blank. Otherwise a misspelled heading
// such as "group" would change the figures without a word.
pub fn each_row<T: csv.Csv + Owned>(file: File, handle: fn(T, Int) fails BadRow) {
  var reader = csv.named_reader(file.text, ',') catch e { fail file.malformed(e) }
  reader.rename_columns(name => name.trim().lower_ascii()) catch e { fail file.malformed(e) }
  for name in csv.column_names<T>() {
    if not reader.names.has(name) { fail file.problem_at(1, "there's no column \"{name}\"") }
  }

  while (reader.next() catch e { fail file.malformed(e) }) {
    // A spreadsheet saves a blank line as a row of commas.
    if reader.row.all(cell => cell.is_blank()) { continue }

    row = reader.decode<T>(csv.RecordOptions { trim_cells: true }) catch e {
      hint = if e.hint.is_empty() { "" } else { " ({e.hint})" }
      fail file.problem_at(reader.line, "{e.column}: {e.message}{hint}")
    }

    handle(row, reader.line) catch e { fail file.problem_at(reader.line, e.problem) }
  }
}

// Names the first line of a file that isn't UTF-8, as when a spreadsheet saves "Café" in Latin-1.
pub fn bad_encoding(name: Str, contents: [u8]) -> BadInput {
  var line = 1
  for bytes in contents.split('\n') {
    if bytes.utf8() is none { break }
    line += 1
  }

  BadInput { file: name, line, problem: "it isn't UTF-8 text" }
}

pub fn File.problem_at(self, line: Int, problem: Str) -> BadInput {
  BadInput { file: @name, line, problem }
}

fn File.malformed(self, error: csv.ParseError) -> BadInput {
  @problem_at(error.line, "{error.kind.message()}")
}
