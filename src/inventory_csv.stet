// Reads an inventory from a spreadsheet's CSV export.
import csv
import error
import time
import ./emissions { Document, Factor, Quantity, Unit }
import ./inventory { Activity, Entry }
import ./period { Period }

data Row {
  document: Document,
  activity: Activity,
  quantity: Quantity,
  unit: Unit,
  from: time.Date,
  to: time.Date,
  factor: Factor,
}

Row is csv.Csv

// A cell takes far more memory than text, so a header can't be as wide as a request allows.
const max_columns = 1_000

// Columns are found by name, and any others are ignored.
pub fn entries_in(file: [u8]) -> List<Entry> {
  text = file.utf8() else fail error.bad_request("The file has to be in UTF-8.")
  read_rows(text) catch e {
    fail match e {
      csv.ParseError(broken) => broken.error()
      csv.RecordError(misfit) => misfit.error()
      error.Error(refusal) => refusal
    }
  }
}

fn read_rows(text: Str) -> List<Entry> {
  var reader = csv.named_reader(text, ',', max_cells: max_columns), entries = List<Entry>()
  reader.rename_columns(name => name.trim().lower_ascii())
  check_header(reader.names)
  while reader.next() {
    inventory.check_size(entries.size + 1)
    Row { document, activity, quantity, unit, from, to, factor } =
      reader.decode<Row>(csv.RecordOptions { trim_cells: true })
    if to < from {
      fail error.bad_request("On line {reader.line} of the file, the period ends before it begins.")
    }

    entries.push(Entry { document, activity, quantity, unit, period: Period { from, to }, factor })
  }

  entries
}

// Decoding a row checks this too, but a file may have no rows.
fn check_header(names: [Text]) {
  for column in csv.column_names<Row>() {
    _ = error.check_field(column, names.find(column), "there's no column with this name")
  }
}
