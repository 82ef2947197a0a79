// Generated files of records. Their places are minutes apart and their times are few, so that
// records often meet, and a test can afford to try every minute.
import random
import ./example_files { bare_file }
import ./fleet { Fleet }
import ./legs { Assignment, Miles }
import ./records
import ./spans { Span, write_minute }

// These lie on a line, and `mile` is how far along it. The gate is another name for the depot.
pub table Site | latitude: Str | mile: F64 {
  depot        | "40.00"       | 0.0
  mill         | "40.10"       | 6.909
  shop         | "40.04"       | 2.764
  gate         | "40.00"       | 0.0
}

pub type Worker = cy | ann | bo
pub type Truck = red | blue
type Start = Int where 0 <= it <= 40
type Pause = Int where 0 <= it <= 24
type Length = Int where 1 <= it <= 8
type Distance = Int where 0 <= it <= 12

// A truck's next move, which comes after a pause, and after its odometer jumps by some miles.
pub data Drive {
  truck: Truck,
  who: Worker?,
  pause: Pause,
  jump: Distance,
  length: Length,
  miles: Distance,
  origin: Site,
  destination: Site,
}

// With no length it's a sighting, and otherwise time on duty.
pub data Visit { who: Worker, site: Site, start: Start, length: Length? }

pub type Drives = List<Drive> where 1 <= it.size <= 8
pub type Visits = List<Visit> where it.size <= 10
pub data World { drives: Drives, visits: Visits }

// What a move's row says.
pub data MoveRow {
  truck: Truck,
  who: Worker?,
  span: Span,
  origin: Site,
  destination: Site,
  start: Miles,
  end: Miles,
}

// Someone who's in the other truck at the time isn't signed in, unless clashes are wanted.
pub fn World.moves(self, has_clashes: Bool = false) -> List<MoveRow> {
  var found = List<MoveRow>()
  for drive in @drives {
    last = found.last_where(move => move.truck == drive.truck)
    from = (last?.span.to else 0) + drive.pause
    to = from + drive.length
    start = (last?.end else 500.5) + Miles.units(drive.jump * 9)
    is_busy = found.any(it => it.who == drive.who and it.span.from < to and from < it.span.to)
    found.push(MoveRow {
      truck: drive.truck,
      who: if is_busy and not has_clashes { none } else { drive.who },
      span: Span { from, to },
      origin: drive.origin,
      destination: drive.destination,
      start,
      end: start + Miles.units(drive.miles * 7),
    })
  }

  found
}

pub fn World.rows(self, has_clashes: Bool = false) -> List<Text> {
  sites = Site.all.map(
    site => "{if site == :depot { "yard" } else { "place" }},{site.name},,,,,,,,{site.latitude},-77"
  )
  people = Worker.all.map(who => "driver,{who.name},,,,,,,,,")
  sites + people + @moves(has_clashes: has_clashes).map(move_row) + @visits.map(visit_row)
}

// What the clerk does about one of the gaps. A jump is given its whole interval.
pub data Decision { gap: u8, who: Worker, is_confirmed: Bool }
pub type Decisions = List<Decision> where it.size <= 4

pub fn World.fleet(self, decisions: [Decision]) -> Fleet {
  decided(records.read(bare_file(@rows())), decisions)
}

// A decision that the ledger refuses is passed over.
pub fn decided(take company: Fleet, decisions: [Decision]) -> Fleet {
  for decision in decisions {
    index = Int(decision.gap) % company.ledger.legs.size
    made = Assignment { person: decision.who.name, use: :driving }
    company.ledger.apply(index, :enter_times(company.ledger.legs[index].span)) catch _ {}
    company.ledger.apply(index, :propose(made)) catch _ { continue }
    if decision.is_confirmed { company.ledger.apply(index, :confirm(made)) }
  }

  company
}

fn move_row(move: MoveRow) -> Text {
  times = "{write_minute(move.span.from)},{write_minute(move.span.to)}"
  route = "{move.origin.name},{move.destination.name}"
  "move,{move.who?.name else ""},{move.truck.name},{times},{route},{move.start},{move.end},,"
}

fn visit_row(visit: Visit) -> Text {
  start = "{visit.who.name},,{write_minute(visit.start)}"
  length = visit.length else return "seen,{start},,{visit.site.name},,,,,"
  "duty,{start},{write_minute(visit.start + length)},{visit.site.name},,,,,"
}

pub fn shuffled(rows: [Text], seed: u32) -> List<Text> {
  var mixed = rows.list(), rng = random.new(u64(seed))
  rng.shuffle(edit mixed)
  mixed
}
