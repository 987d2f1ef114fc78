// Helpers that read back what was printed.

// Returns the lines, with a single space between columns.
pub fn squeezed_lines(text: Str) -> List<Text> {
  text.lines().map(line => line.words().list().join(" "))
}

// Returns the squeezed lines of the table with this heading.
pub fn table_in(report: Str, heading: Str) -> List<Text> {
  section = report.split_text("\n\n").first_where(part => part.starts_with("{heading} "))
  squeezed_lines(section else "")
}

// Returns the numbers and words that follow a row's label, without its shares and bars.
pub fn plain_cells(row: Str, label: Str) -> List<Text> {
  cells = row.trim_prefix(label).words()
  cells.filter(cell => not cell.ends_with("%") and not cell.starts_with("#")).map(cell => "{cell}")
}
