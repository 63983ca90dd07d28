// A column is the one that's needed, or an extra one.
table Column | heading: Str {
  name       | "name"
  loud_name  | " NAME"
  note       | "note"
  loud_note  | "Note "
  untitled   | ""
}

type Few = Int where 0 <= it <= 3

test "a file is read by its one column of that name, whatever its others are" (
  others: List<Column>,
  blank_lines: Few,
) {
  // The first column keeps the header from being a blank line.
  columns = [Column.note].list() + others.first_items(5)
  header = "\n".repeat(blank_lines) + columns.map(column => "{column.heading}").join(",")
  row = List.filled_by(columns.size, i => "{i}").join(",")
  needed = List.filled_by(columns.size, i => i).filter(i => columns[i] is :name | :loud_name)
  expect names_in("{header}\n{row}") == match needed {
    [] => "a.csv:{blank_lines + 1}: there's no column called name"
    [position] => "{position}"
    else => "a.csv:{blank_lines + 1}: two columns have the same name"
  }

  if needed.size == 1 {
    uneven = each("{row},x", "{row.cut_last(',').0}")
    expect names_in("{header}\n{row}\n{uneven}")
      == "a.csv:{blank_lines + 3}: a row has a different number of cells than the header"
  }
}
