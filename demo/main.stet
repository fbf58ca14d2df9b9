// A small order sheet. It keeps a string table of its own, and works out each row, the total
// and a summary of the quantities.

import ../cells { Cell, StringHandle }

type Strings { texts: List<Text> = [] }

fn Strings.add(edit self, text: Str) -> Cell {
  handle = StringHandle(@texts.size)
  @texts.push(text)
  Cell.from_string(handle)
}

fn Strings.show(self, cell: Cell) -> Text {
  if cell.as_string() is some(handle) { @texts[Int(handle)] } else { "{cell}" }
}

data Row { item: Cell, quantity: Cell, price: Cell }

fn Row.amount(self) -> Cell { @quantity.multiply(@price) }

fn print_sheet(rows: [Row], strings: Strings) {
  for row in rows {
    columns = [row.item, row.quantity, row.price, row.amount()]
    Console.print(columns.map(cell => strings.show(cell).pad_start(8)).join(""))
  }

  total = cells.sum(rows.map(row => row.amount()))
  Console.print("   Total{strings.show(total).pad_start(24)}\n")
}

fn print_summaries(range: [Cell]) {
  Console.print("COUNT {cells.count(range)}, COUNTA {cells.counta(range)}")
  Console.print("MIN {cells.minimum(range)}, MAX {cells.maximum(range)}")
  Console.print("AVERAGE {cells.average(range)}\n")
}

fn main() {
  var strings = Strings {}
  var rows: List<Row> = [
    Row {
      item: strings.add("Bolts"),
      quantity: Cell.from_integer(40),
      price: Cell.from_number(0.25),
    },
    Row {
      item: strings.add("Hinges"),
      quantity: strings.add("a few"),
      price: Cell.from_number(3.5),
    },
    Row { item: strings.add("Nails"), quantity: Cell.blank(), price: Cell.from_number(0.05) },
  ]

  // A string can't be multiplied, and that error reaches the total. A blank counts as 0.
  print_sheet(rows, strings)

  // The summaries look only at the values, though COUNTA counts the string too.
  print_summaries(rows.map(row => row.quantity))

  rows[1].quantity = Cell.from_integer(3)
  print_sheet(rows, strings)
  print_summaries(rows.map(row => row.quantity))

  // An integer that's too wide is refused, so the cell keeps what it had.
  rows[0].quantity = Cell.from_integer(1 << 60) catch problem {
    Console.print("{problem}")
    return
  }
}
