table Column | heading: Str {
  code       | "code"
  padded     | " Code"
  note       | "note"
  capital    | "Note"
  blank      | ""
}

type Columns = List<Column> where it.size <= 5

test "a file is read just if it has each wanted column once, whatever others it has" (
  columns: Columns,
) {
  header = columns.map(column => copy column.heading).join(",")
  text = "id,{header}\n7,{columns.map(column => copy column.name).join(",")}\n"
  if columns.filter(column => column is :code | :padded) is [only] {
    expect read(text, ["code", "id"]) == [Row { line: 2, cells: [only.name, "7"] }]
  } else {
    expect read(text, ["code", "id"]) fails Problem { line: 1, .. }
  }
}
