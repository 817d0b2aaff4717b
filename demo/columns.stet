// Prints the tables of the demo and the benchmarks.

pub data Columns { title_width: Size = 24, cell_width: Size = 12 }

pub fn Columns.print_row(self, title: Str, cells: [Text]) {
  row = cells.map(cell => cell.pad_start(@cell_width)).join("")
  Console.print(title.pad_end(@title_width) + row)
}
