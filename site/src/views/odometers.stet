// The screen that sets each truck's miles against its odometer.
import fields
import extra/data_table
import ../desk
import ../rules/ledger { Ledger }
import ../rules/legs { Miles }
import ../rules/tally
import ../words
import ./mile_bar { MileBar, MileKey }

data TruckRow {
  truck: Text,
  first: Miles,
  last: Miles,
  change: Miles,
  assigned: Miles,
  unexplained: Miles,
}

TruckRow is fields.Fields

fn truck_rows(book: Ledger) -> List<TruckRow> {
  book.odometers.map((truck, odometer) => {
    miles = tally.for_truck(book, truck)
    TruckRow {
      truck,
      first: odometer.first,
      last: odometer.last,
      change: odometer.last - odometer.first,
      assigned: miles.assigned(),
      unexplained: miles.unexplained,
    }
  })
}

pub view Odometers() {
  live total = tally.for_fleet(desk.company.ledger)

  <main class="flow">
    <header>
      <hgroup>
        <h1>"Odometers"</h1>
        <p>"Every mile is either assigned to someone or unexplained."</p>
      </hgroup>
    </header>
    <div class="card stack">
      <div class="equation">
        <Dial label="Assigned" miles={@total.assigned()}/>
        <b>"+"</b>
        <Dial label="Unexplained" miles={@total.unexplained}/>
        <b>"="</b>
        <Dial label="On the odometers" miles={tally.odometer_change(desk.company.ledger)}/>
      </div>
      <MileBar miles={@total}/>
      <MileKey miles={@total}/>
    </div>
    <TruckTable/>
  </main>
}

// A figure on drums, like an odometer's, with the tenths in a color of their own.
view Dial(label: Str, miles: Miles) {
  <figure class="dial">
    <div role="img" aria-label="{words.miles(miles)} miles">
      for place, digit in miles.units.zero_pad(5).bytes key place { <span>"{Char(digit)}"</span> }
    </div>
    <figcaption>{label}</figcaption>
  </figure>
}

view TruckTable() {
  live columns = [
    data_table.column("truck", "Truck"),
    data_table.column("first", "First reading", numeric: true),
    data_table.column("last", "Last reading", numeric: true),
    data_table.column("change", "Change", numeric: true),
    data_table.column("assigned", "Assigned", numeric: true),
    data_table.column("unexplained", "Unexplained", numeric: true),
  ]

  live rows = truck_rows(desk.company.ledger)
  live table =
    data_table.table(@rows, row => row.truck, @columns, default_sort: "truck", is_paged: false)

  <data_table.Table table={@table} label="Trucks" class="trucks">
    view cell(row, field) {
      match field {
        "truck" => <div class="truck-cell">
          <strong>{row.truck}</strong>
          <MileBar miles={tally.for_truck(desk.company.ledger, row.truck)}/>
        </div>
        "first" => "{words.miles(row.first)}"
        "last" => "{words.miles(row.last)}"
        "change" => "{words.miles(row.change)}"
        "assigned" => "{words.miles(row.assigned)}"
        else => <span class.warning={row.unexplained > 0}>{words.miles(row.unexplained)}</span>
      }
    }
  </data_table.Table>
}
