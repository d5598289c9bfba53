import ./fixtures

const header = "document,activity,quantity,unit,from,to,factor\n"
const row = "invoice,diesel,5,litre,2026-03-01,2026-03-31,1\n"

fn refusal(file: [u8]) -> Text {
  _ = entries_in(file) catch e { return "{e.status} {e.reason}" }
  "accepted"
}

test "columns may come in any order and case, among others" {
  file = "Site, Factor,To,From,Unit,Quantity,Activity,Document\r\n\"Leeds, UK\",1,2026-03-31,2026-03-01,litre, 5 ,diesel,invoice\r\n"
  expect entries_in(file) == [fixtures.entry(5)]
}

test "a spreadsheet's export is read, with its byte-order mark, quotes and unnamed columns" {
  file = "\u{feff}Document,Activity,Quantity,Unit,From,To,Factor,,\r\n"
    + "\"Bill \"\"17\"\",\nLyon\",Gaz réseau,1200.50,m³,2026-01-01,2026-03-31,1.5E-05,,\r\n"
  expect entries_in(file) == [
    Entry {
      document: "Bill \"17\",\nLyon",
      activity: "Gaz réseau",
      quantity: 1_200.5,
      unit: "m³",
      period: fixtures.period("2026-01-01", "2026-03-31"),
      factor: 0.000015,
    },
  ]
}

test "a bad file is refused, with the line at fault" {
  for (good, bad) in [
    (",5,", ",-5,"),
    (",5,", ",,"),
    (",5,", ",1,000,"),
    ("03-31", "02-28"),
    ("03-31", "03-32"),
  ] {
    said = refusal(header + row + row.replace(good, bad))
    expect said.starts_with("400") and said.contains("line 3")
  }

  expect refusal(header.replace("factor", "rate") + row).starts_with("400")
  expect refusal([0xff]) == "400 The file has to be in UTF-8."
}

test "a file is read only if it has every column, however few rows it has" {
  is_kept = List.filled_by(7, _ => each(true, false))
  (names, cells) = (only_cells(header, is_kept), only_cells(row, is_kept))
  said = refusal(names + cells.repeat(each(0, 1)))
  expect if is_kept.has(false) { said.starts_with("400") } else { said == "accepted" }
}

fn only_cells(line: Str, is_kept: [Bool]) -> Text {
  var kept = List<Text>()
  for column, cell in line.trim().split(',').list() {
    if is_kept[column] { kept.push(cell) }
  }

  kept.join(",") + "\n"
}

test "a file has at most 50,000 lines" {
  expect entries_in(header + row.repeat(50_000)).size == 50_000
  expect refusal(header + row.repeat(50_001)) == "400 An inventory has at most 50000 lines."
}

test "any file is read or gets a 400" (rows: Text) {
  said = refusal(header + rows)
  expect said == "accepted" or said.starts_with("400")
}
