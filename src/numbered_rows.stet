// Prints a table in which any row can be written from just its index, in parts on all cores.
import cores
import io
import ./cells { add_row }
import ./output { PrintedRows }
import ./ranges { Range, split }

const rows_per_part = 8192

pub trait NumberedRows {
  // What a row should say, provided that the table's own data is sound.
  spec row_text(self, index: Int) -> [u8]
  spec is_sound(self) -> Bool { true }

  // Returns the row's size.
  write_row(self, edit row: [u8], index: Size) -> Int
    claim 0 <= result <= row.size
    claim if @is_sound() { row[..result] == @row_text(index) }
}

spec fn rows_text<T: NumberedRows>(table: T, first: Int, end: Int) -> [u8] {
  range_list(first, end).flat_map(index => table.row_text(index))
}

type Part { rows: Range, text: List<u8> }

spec fn has_rows<T: NumberedRows>(printed: PrintedRows, table: T) -> Bool {
  opaque

  printed.text == rows_text(table, 0, printed.count)
}

spec fn is_part_of<T: NumberedRows>(part: Part, table: T) -> Bool {
  opaque

  part.rows.first <= part.rows.end and part.text == rows_text(table, part.rows.first, part.rows.end)
}

// Each of the rows is printed once, in order.
pub fn print_rows<T: NumberedRows>(table: T, count: Size) -> PrintedRows {
  claim never uses Stdout except [print_parts]
  claim if succeeds { print_parts<T>.calls.size == 1 }
  claim if succeeds and table.is_sound() { result.text == rows_text(table, 0, count) }

  print_parts(table, split(count, rows_per_part))
}

fn print_parts<T: NumberedRows>(table: T, parts: [Range]) -> PrintedRows {
  claim never uses Stdout except [add_part]
  claim if succeeds { result.count == (parts.last()?.end else 0) }
  claim if succeeds and table.is_sound() { has_rows(result, table) }

  cores.fold(
    parts,
    :in_order,
    PrintedRows.new(),
    rows => write_part(table, rows),
    (edit printed, take part) => add_part(edit printed, part, table),
  )
}

fn write_part<T: NumberedRows>(table: T, rows: Range) -> Part {
  require rows.first <= rows.end
  claim result.rows == rows
  claim if table.is_sound() { is_part_of(result, table) }

  var text = List<u8>()
  for index in rows.first..rows.end {
    add_row(edit text, (edit row) => table.write_row(edit row, index))
  }

  Part { rows, text }
}

fn add_part<T: NumberedRows>(edit printed: PrintedRows, part: Part, table: T) {
  claim if succeeds { io.printed() == part.text }
  claim if succeeds { printed.count == part.rows.end }
  claim if succeeds and has_rows(old printed, table) and is_part_of(part, table) {
    has_rows(printed, table)
  } by {
    rows_texts_join(table, part.rows.first, part.rows.end)
  }

  printed.add(part.rows, part.text)
}

proof fn rows_texts_join<T: NumberedRows>(table: T, middle: Int, end: Int) {
  require 0 <= middle <= end
  decreases end - middle
  claim rows_text(table, 0, end) == rows_text(table, 0, middle) + rows_text(table, middle, end)

  if middle < end { rows_texts_join(table, middle, end - 1) }
}
