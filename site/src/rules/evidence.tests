import ./example_files { farm_file, three_stops }
import ./helpers { span, trip }
import ./ledger { Ledger, Refusal }
import ./legs { Assignment, Message, Use }
import ./pencil
import ./records
import ./worlds { Decisions, World }

const today = "1970-01-02"

// Truck A goes from the yard to the farm, which is 64 minutes away, with nobody signed in.
const gap_row = "move,,A,{today} 10:00,{today} 11:30,Yard,Farm,100,175,,"

fn seen(name: Str, clock: Str, place: Str) -> Text { "seen,{name},,{today} {clock},,{place},,,,," }

fn duty(name: Str, from: Str, to: Str, place: Str) -> Text {
  "duty,{name},,{today} {from},{today} {to},{place},,,,,"
}

fn drive(name: Str, truck: Str, from: Str, to: Str, route: Str, readings: Str) -> Text {
  "move,{name},{truck},{today} {from},{today} {to},{route},{readings},,"
}

fn lineup_in(company: Fleet, gap: Leg) -> Lineup { lineup(company.diaries(), gap) }

fn scores(company: Fleet, gap: Leg) -> List<Text> {
  lineup_in(company, gap).candidates.map(it => "{it.person.name} {it.points()}")
}

// The candidates for truck A's gap at 100 miles, and their points.
fn ranking(company: Fleet) -> List<Text> {
  gap = company.ledger.legs.first_where(leg => leg.movement.start_reading == 100)
    else panic("no gap")
  scores(company, gap)
}

fn ranking_with(rows: [Text]) -> List<Text> { ranking(records.read(farm_file(rows + [gap_row]))) }

expect ranking_with([]) == ["Ann 0", "Bo 0"]

test "someone needs time to get to the truck, and from where it stopped" {
  expect ranking_with([seen("Ann", "08:56", "Farm"), seen("Bo", "08:57", "Farm")]) == ["Ann 0"]
  expect ranking_with([seen("Ann", "12:33", "Port"), seen("Bo", "12:34", "Port")]) == ["Bo 0"]
}

test "a sighting during the move counts for someone only if it's on the way" {
  expect ranking_with([seen("Ann", "11:00", "Farm"), seen("Bo", "11:10", "Farm")]) == ["Bo 30"]
  expect ranking_with([seen("Ann", "10:30", "Yard"), seen("Bo", "10:20", "Yard")]) == ["Bo 30"]
}

test "a record is worth more the nearer it is to the move" {
  expect ranking_with([seen("Ann", "08:59", "Yard"), seen("Bo", "09:00", "Yard")])
    == ["Bo 30", "Ann 20"]
  expect ranking_with([seen("Ann", "15:31", "Farm"), seen("Bo", "15:30", "Farm")])
    == ["Bo 20", "Ann 10"]
  expect ranking_with(["seen,Bo,,1970-01-01 17:59,,Yard,,,,,"]) == ["Ann 0", "Bo 0"]
}

test "only the nearest record on each side is a clue" {
  expect ranking_with([seen("Bo", "07:00", "Yard"), seen("Bo", "08:30", "Farm")])
    == ["Ann 0", "Bo 0"]
}

test "of two records in one minute, the one nearer the truck counts, whichever row is first" {
  before = [seen("Ann", "09:30", "Farm"), seen("Ann", "09:30", "Yard")]
  after = [duty("Bo", "11:40", "12:00", "Port"), seen("Bo", "11:40", "Farm")]
  rows = before[..] + after
  expect ranking_with(rows) == ["Ann 30", "Bo 30"]
  expect ranking_with(rows.reversed()) == ["Ann 30", "Bo 30"]
}

test "being on duty is a clue at either end of the move, and an alibi anywhere else" {
  rows = [duty("Ann", "06:00", "16:00", "Port"), duty("Bo", "06:00", "16:00", "Yard")]
  expect ranking_with(rows) == ["Bo 40"]

  // It counts for more when the truck comes back to where they were working.
  round_trip = gap_row.replace("Farm", "Yard")
  expect ranking(records.read(farm_file(rows[..] + [round_trip]))) == ["Bo 70"]
}

test "the truck's last and next drivers get points, and someone in another truck is ruled out" {
  rows = [
    drive("Ann", "A", "09:00", "09:50", "Yard,Yard", "90,100"),
    drive("Ann", "A", "11:40", "12:00", "Farm,Farm", "175,180"),
    drive("Bo", "B", "09:00", "10:01", "Yard,Yard", "0,5"),
  ]

  expect ranking_with(rows) == ["Ann 80"]
}

test "a proposal is no clue until it's confirmed" {
  var company =
    records.read(farm_file([drive("", "A", "09:00", "09:50", "Yard,Yard", "90,100"), gap_row]))
  bo = Assignment { person: "Bo", use: :driving }
  company.ledger.apply(0, :propose(bo))
  expect ranking(company) == ["Ann 0", "Bo 0"]
  company.ledger.apply(0, :confirm(bo))
  expect ranking(company) == ["Bo 40", "Ann 0"]
}

test "a proposal too far away rules someone out, and a gap is no evidence for itself" {
  var company =
    records.read(farm_file([drive("", "B", "09:00", "09:50", "Port,Port", "0,9"), gap_row]))
  company.ledger.apply(0, :propose(Assignment { person: "Bo", use: :driving }))
  ann = Assignment { person: "Ann", use: :driving }
  company.ledger.apply(1, :propose(ann))
  company.ledger.apply(1, :confirm(ann))
  expect ranking(company) == ["Ann 0"]
}

test "overruling an alibi doesn't make a candidate for the next gap, until it's confirmed" {
  var company = records.read(farm_file([
    drive("Ann", "A", "06:00", "07:00", "Yard,Yard", "80,90"),
    seen("Ann", "09:35", "Port"),
    drive("", "A", "09:40", "09:50", "Yard,Yard", "90,100"),
    gap_row,
  ]))

  expect ranking(company) == ["Bo 0"]
  ann = Assignment { person: "Ann", use: :driving }
  company.ledger.apply(1, :propose(ann))
  expect ranking(company) == ["Bo 0"]
  company.ledger.apply(1, :confirm(ann))
  expect ranking(company) == ["Ann 40", "Bo 0"]
}

test "a jump's candidates are those who were free for long enough at some point" {
  // The jump is 40 miles, which takes at least half an hour, between 10:00 and 14:00.
  around = [
    drive("", "A", "09:00", "10:00", "Yard,Yard", "90,100"),
    drive("", "A", "14:00", "15:00", "Yard,Yard", "140,150"),
  ]

  busy = [
    drive("Ann", "B", "09:00", "12:26", "Farm,Farm", "0,90"),
    drive("Bo", "C", "09:00", "12:27", "Farm,Farm", "0,90"),
  ]

  expect ranking(records.read(farm_file(around[..] + busy))) == ["Ann 0"]
}

test "being near a jump counts only if there was time to make it" {
  rows = [
    drive("", "A", "09:00", "10:00", "Yard,Yard", "90,100"),
    drive("", "A", "14:00", "15:00", "Yard,Yard", "140,150"),
    duty("Ann", "09:45", "10:29", "Yard"),
    seen("Ann", "14:00", "Yard"),
    duty("Bo", "09:45", "10:30", "Yard"),
    seen("Bo", "12:00", "Yard"),
  ]

  expect ranking(records.read(farm_file(rows))) == ["Bo 50", "Ann 0"]
}

// A line for each gap, in order of time, with its candidates and their points.
fn rankings(company: Fleet) -> List<Text> {
  gaps = company.ledger.legs.filter(leg => leg.is_gap()).sorted_by(leg => leg.movement.span.from)
  gaps.map(gap => scores(company, gap).join(", "))
}

test "a truck's last and next drivers are found past its other unsigned moves" {
  expect rankings(records.read(three_stops))
    == ["Zoe 50, Bo 0, Ed 0", "Zoe 20, Bo 10, Ed 0", "Zoe 50, Bo 0, Ed 0"]
}

test "a proposal is passed over, and makes a new last driver once it's confirmed" {
  var company = records.read(three_stops)
  bo = Assignment { person: "Bo", use: :driving }
  company.ledger.apply(1, :propose(bo))
  expect rankings(company) == ["Zoe 50, Bo 0, Ed 0", "Zoe 20, Bo 10, Ed 0", "Zoe 50, Bo 0, Ed 0"]
  company.ledger.apply(1, :confirm(bo))
  expect rankings(company) == ["Zoe 50, Bo 0, Ed 0", "Bo 40, Zoe 10, Ed 0", "Zoe 40, Bo 10, Ed 0"]
}

test "the last and next drivers may be different people" {
  text = three_stops.replace("Zoe,A,2027-01-05 12:20", "Ed,A,2027-01-05 12:20")
  expect rankings(records.read(text))[1] == "Bo 10, Ed 10, Zoe 10"
}

test "with no later move on record, there's only a last driver" {
  text = three_stops.lines().filter(row => not row.contains("12:20")).join("\n")
  expect rankings(records.read(text))[2] == "Zoe 10, Bo 0, Ed 0"
}

test "a jump is passed over, and has last and next drivers of its own" {
  text = three_stops.replace("1010,1100", "1010,1099.9")
  expect rankings(records.read(text))[..2] == ["Zoe 20, Bo 0, Ed 0", "Zoe 50, Bo 0, Ed 0"]
}

test "the points of a last driver who is ruled out don't pass to the one before" {
  rows = [
    "move,Ed,A,2027-01-05 04:00,2027-01-05 05:50,Yard,Mill,920,1010,,",
    "move,Zoe,B,2027-01-05 08:30,2027-01-05 09:30,Yard,Yard,500,540,,",
  ]

  var company = records.read("{three_stops}\n{rows.join("\n")}")
  expect rankings(company)[1] == "Bo 10, Ed 0"
  zoe = Assignment { person: "Zoe", use: :driving }
  expect company.ledger.apply(3, :propose(zoe)) fails Refusal.in_another_truck("Zoe", "B")
}

test "moves of no miles share a reading, but there's still one driver on each side at most" {
  rows = [
    drive("Ann", "A", "01:00", "02:00", "Port,Port", "90,100"),
    drive("Bo", "A", "03:00", "04:00", "Port,Port", "100,100"),
    drive("Bo", "A", "20:00", "21:00", "Port,Port", "175,175"),
    drive("Ann", "A", "22:00", "23:00", "Port,Port", "175,180"),
  ]

  expect rankings(records.read(farm_file(rows[..] + [gap_row]))) == ["Bo 20, Ann 0"]

  standing_still = drive("", "A", "10:00", "11:00", "Yard,Yard", "175,175")
  expect rankings(records.read(farm_file([standing_still, rows[2]]))) == ["Bo 10, Ann 0"]
}

const sample: Str = embed "../sample.csv"

test "the sample's candidates and their points" {
  expect rankings(records.read(sample)) == [
    "Dana Okafor 80, Marcus Tate 30, Tess Lindqvist 30, Ray Dombrowski 10, Walt Brennan 10, June Kowalski 0, Priya Nair 0",
    "Luis Herrera 60, Dana Okafor 0, June Kowalski 0, Priya Nair 0, Ray Dombrowski 0, Tess Lindqvist 0, Walt Brennan 0",
    "Ray Dombrowski 60, Marcus Tate 30, Tess Lindqvist 30, Dana Okafor 20, June Kowalski 20",
    "Ray Dombrowski 70, June Kowalski 40, Marcus Tate 30, Tess Lindqvist 10, Walt Brennan 0",
    "Marcus Tate 50, Ray Dombrowski 40, Walt Brennan 20, Tess Lindqvist 10, June Kowalski 0",
    "Priya Nair 70, Tess Lindqvist 20, Dana Okafor 0, June Kowalski 0, Luis Herrera 0, Marcus Tate 0, Ray Dombrowski 0, Walt Brennan 0",
    "Walt Brennan 80, Marcus Tate 0, Tess Lindqvist 0",
    "Luis Herrera 70, Priya Nair 30, Tess Lindqvist 30, Marcus Tate 0",
  ]
}

type Name = ann | bo | cy
type Fate = unexplained | asked(Name) | proposed(Name, Use) | confirmed(Name, Use)

table Pause | minutes: Int {
  brief     | 0
  short     | 45
  long      | 5000
}

// A truck's next move, and the jump in its odometer before that, if there's one.
data Outing {
  is_truck_a: Bool,
  pause: Pause,
  jump: Fate?,
  has_miles: Bool,
  driver: Name?,
  fate: Fate,
}

// Someone who is in the other truck at the time is refused, which leaves the leg unexplained.
fn fleet_after(outings: [Outing]) -> Fleet {
  var book = Ledger()
  for outing in outings {
    truck = if outing.is_truck_a { "A" } else { "B" }
    from = (book.odometers.get(truck)?.read_at else 0) + outing.pause.minutes
    start = (book.odometers.get(truck)?.last else 0) + if outing.jump is none { 0 } else { 0.1 }
    end = if outing.has_miles { start + 2 } else { start }
    when = span(from, from + 30)
    var driver: Text? = none
    if outing.driver is some(who) and book.clash(who.name, truck, when) is none {
      driver = who.name
    }

    first_new = book.legs.size
    book.record(trip(truck, when, start, end), driver)
    if book.legs[first_new].timing == :unknown and outing.jump is some(fate) {
      settle(edit book, first_new, fate)
    }

    if driver is none { settle(edit book, book.legs.size - 1, outing.fate) }
  }

  people = Name.all.map(it => Person { name: it.name, role: :driver })
  Fleet { people, places: [], stays: [], ledger: book }
}

fn settle(edit book: Ledger, index: Size, fate: Fate) {
  match fate {
    :unexplained => {}
    :asked(who) => book.apply(index, :ask(Message { person: who.name, text: "Who?" }))
    :proposed(who, use) | :confirmed(who, use) => {
      when = book.legs[index].span
      if book.clash(who.name, book.legs[index].movement.truck, when) is not none { return }
      if book.legs[index].timing == :unknown { book.apply(index, :enter_times(when)) }
      assignment = Assignment { person: who.name, use }
      book.apply(index, :propose(assignment))
      if fate is :confirmed(_, _) { book.apply(index, :confirm(assignment)) }
    }
  }
}

// The first person on record in these legs. This goes by the ledger's order, and not by any times.
fn first_on_record(walked: [Leg], truck: Str) -> Text? {
  for leg in walked {
    if leg.movement.truck != truck { continue }
    if leg.status is :signed_in(person) { return person }
    if leg.status is :confirmed(assignment) { return assignment.person }
  }

  none
}

test "a gap's last and next drivers are the first on record, walking each way from it" (
  outings: List<Outing>,
) {
  company = fleet_after(outings)
  all = company.ledger.legs
  for index, gap in all {
    if not gap.is_gap() { continue }
    last = first_on_record(all[..index].reversed(), gap.movement.truck)
    next = first_on_record(all[index + 1..], gap.movement.truck)
    for suspect in lineup_in(company, gap).candidates {
      var due = List<Clue>()
      if last == suspect.person.name { due.push(:drove_it_before) }
      if next == suspect.person.name { due.push(:drove_it_next) }
      expect suspect.clues.filter(clue => clue is :drove_it_before | :drove_it_next) == due
    }
  }
}

test "reopening a gap changes none of its own clues, and taking back a proposal changes no gap's" (
  outings: List<Outing>,
  pick: u8,
) {
  company = fleet_after(outings)
  decided = company.ledger.legs.filter(leg => leg.is_gap() and leg.status != :open)
  if decided.is_empty() { return }
  chosen = decided[Int(pick) % decided.size]
  var reopened = copy company
  reopened.ledger.apply(company.ledger.legs.find(chosen) else panic("no such leg"), :reopen)

  for index, gap in company.ledger.legs {
    if gap == chosen or (gap.is_gap() and chosen.status is not :confirmed(_)) {
      expect clues_by_name(reopened, reopened.ledger.legs[index]) == clues_by_name(company, gap)
    }
  }
}

fn clues_by_name(company: Fleet, gap: Leg) -> List<List<Clue>> {
  found = lineup_in(company, gap)
  (found.candidates + found.ruled_out).sorted_by(it => it.person.name[..]).map(it => it.clues)
}

test "proposals can only take candidates out of a ranking" (world: World, decisions: Decisions) {
  company = world.fleet(decisions)
  var on_record = copy company
  for index, leg in company.ledger.legs {
    if leg.status is :proposed(_) { on_record.ledger.apply(index, :reopen) }
  }

  for gap in company.ledger.legs.filter(leg => leg.is_gap()) {
    due = scores(on_record, gap)
    expect scores(company, gap) == due.filter(it => scores(company, gap).has(it))
  }
}

test "a sighting earns points just if the truck could have passed there" (
  world: World,
  decisions: Decisions,
) {
  company = world.fleet(decisions)
  for gap in company.ledger.legs.filter(leg => leg.is_gap()) {
    found = lineup_in(company, gap)
    for suspect in found.candidates + found.ruled_out {
      expect suspect.clues.any(clue => clue is :seen_on_the_way(_))
        == pencil.was_seen_on_the_way(company, suspect.person.name, gap)
    }
  }
}
