// A row of a file of records, and how to read each of its cells.
import ./legs { Miles, Movement, Reading }
import ./spans { Minute, Span }

pub data BadRecord { line: Int, message: Text }

// What a row's cell under "record" may say.
pub type Kind = yard | place | driver | mechanic | move | duty | seen

// Its cells go by the names of their columns, which may come in any order.
pub data Row { line: Int, cells: Map<Text, Text> }

pub fn no_column(name: Str) -> BadRecord {
  BadRecord { line: 1, message: "there's no column named {name}" }
}

pub fn Row.problem(self, message: Str) -> BadRecord { BadRecord { line: @line, message } }

pub fn Row.cell(self, column: Str) -> Text { @cells.get(column) else fail no_column(column) }

pub fn Row.text(self, column: Str) -> Text {
  cell = @cell(column)
  if cell.is_empty() { fail @problem("{column} is empty") }
  cell
}

pub fn Row.kind(self) -> Kind {
  word = @text("record")
  Kind.from_name(word.lower_ascii()) else fail @problem("{word} isn't a kind of record")
}

fn Row.minute(self, column: Str) -> Minute {
  spans.read_minute(@text(column))
    else fail @problem("{column} isn't a time such as 2027-01-05 14:30")
}

pub fn Row.instant(self) -> Span { Span { from: @minute("start"), to: @minute("start") } }

pub fn Row.span(self) -> Span {
  (from, to) = (@minute("start"), @minute("end"))
  if to <= from { fail @problem("end isn't after start") }
  Span { from, to }
}

pub fn Row.reading(self, column: Str) -> Reading {
  if Miles.read(@text(column)) is some(miles) and Reading.of(miles) is some(reading) {
    return reading
  }

  fail @problem("{column} isn't a reading such as 48210.5")
}

pub fn Row.degrees(self, column: Str, most: F64) -> F64 {
  if @text(column).to_float() is some(degrees) and degrees.abs() <= most { return degrees }
  fail @problem("{column} isn't a number from -{most} to {most}")
}

// What a move's row says, as the claims of records.stet state it.

pub spec fn Row.is_move(self) -> Bool {
  @cells.get("record") is some(word) and Kind.from_name(word.lower_ascii()) == :move
}

pub spec fn Row.says(self, movement: Movement, driver: Text?) -> Bool {
  @cells.get("truck") == movement.truck
    and @cells.get("name") == (driver else "")
    and @cells.get("start") is some(start)
    and spans.read_minute(start) == movement.span.from
    and @cells.get("end") is some(end)
    and spans.read_minute(end) == movement.span.to
    and @cells.get("odometer") is some(first)
    and Miles.read(first) == movement.start_reading
    and @cells.get("end_odometer") is some(last)
    and Miles.read(last) == movement.end_reading
}
