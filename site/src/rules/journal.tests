import ./acts { Acts, Deed, journal_of, step_for }
import ./consent { Consent }
import ./example_files { bare_file, farm_file }
import ./helpers { span }
import ./legs { Assignment, Miles, Message, Use }
import ./pencil
import ./records
import ./spans { Span, write_minute }
import ./steps { Dispute }
import ./tally { TruckMiles }
import ./worlds { Decisions, Truck, Visits, Worker, World, shuffled }

const first_gap = "move,,A,1970-01-01 01:00,1970-01-01 02:00,Yard,Yard,100,102,,"
const second_gap = "move,,B,1970-01-01 01:30,1970-01-01 03:00,Yard,Farm,0,70,,"
const ann = Assignment { person: "Ann", use: :driving }

fn entry(company: Fleet, index: Int, step: Step) -> Entry {
  Entry { gap: company.ledger.legs[index].movement.id(), step, at: Clock.now() }
}

// What the clerk would be asked about.
fn loss_of(older: Ledger, take newer: Fleet, entries: [Entry]) -> Consent {
  if consent.to_open(older, newer, entries, Consent {}) is :needs(lost) { lost } else { Consent {} }
}

// How many gaps the clerk would be asked about, which is the same for an add and an open.
fn gaps_losing_entries(company: Fleet, entries: [Entry]) -> Int {
  outcome = consent.to_add(company, entries, Consent {})
  expect outcome == consent.to_open(Ledger(), company, entries, Consent {})
  if outcome is :needs(lost) { count_gaps(lost.entries) } else { 0 }
}

test "decisions follow their gaps into a newer file" {
  company = records.read(farm_file([first_gap]))
  entries = [entry(company, 0, :propose(ann)), entry(company, 0, :confirm(ann))]
  earlier = "move,Bo,C,1970-01-01 00:00,1970-01-01 00:30,Yard,Yard,0,1,,"
  newer = replay(records.read(farm_file([earlier, first_gap])), entries)
  expect newer.company.ledger.legs[1].status == :confirmed(ann) and newer.accepted == entries
  expect gaps_losing_entries(records.read(farm_file([earlier, first_gap])), entries) == 0
}

test "a decision is dropped if the newer file contradicts it" {
  company = records.read(farm_file([first_gap]))
  entries = [entry(company, 0, :propose(ann)), entry(company, 0, :confirm(ann))]
  for text in [
    farm_file([first_gap, second_gap.replace("move,,", "move,Ann,")]),
    farm_file([first_gap.replace("102", "103")]),
    farm_file([first_gap.replace("Yard,Yard", "Yard,Farm")]),
    farm_file([first_gap.replace("move,,", "move,Bo,")]),
    farm_file([first_gap]).replace("Ann", "Cy"),
  ] {
    newer = replay(records.read(text), entries)
    expect newer.accepted.is_empty() and gaps_losing_entries(records.read(text), entries) == 1
  }
}

test "a correction for a jump's whole interval still fits the move that fills it" {
  around: List<Text> = [first_gap, "move,,A,1970-01-01 04:00,1970-01-01 05:00,Yard,Yard,110,111,,"]
  company = records.read(farm_file(around))
  steps: List<Step> = [:enter_times(span(120, 240)), :propose(ann), :confirm(ann)]
  filling = "move,,A,1970-01-01 02:00,1970-01-01 04:00,Yard,Yard,102,110,,"
  newer =
    replay(records.read(farm_file(around + [filling])), steps.map(it => entry(company, 1, it)))
  expect newer.company.ledger.legs[1].status == :confirmed(ann)
}

test "an answer counts as something to lose, though its gap is still unexplained" {
  company = records.read(farm_file([first_gap]))
  question = Message { person: "Ann", text: "Who?" }
  entries = [entry(company, 0, :ask(question)), entry(company, 0, :answer(question))]
  expect gaps_losing_entries(records.read(farm_file([second_gap])), entries) == 1
}

type Gap = Int where 0 <= it < 4

// A step by Ann or Bo, which may be out of turn, or for someone else's proposal.
data Turn { deed: Deed, use: Use, is_ann: Bool }

fn Turn.step(self) -> Step {
  person = if @is_ann { "Ann" } else { "Bo" }
  step_for(@deed, Assignment { person, use: @use }, span(150, 200))
}

test "any journal leaves everyone in one truck, and every mile counted" (turns: List<(Gap, Turn)>) {
  after_jump = "move,,A,1970-01-01 04:00,1970-01-01 05:00,Yard,Yard,110,111,,"
  company = records.read(farm_file([first_gap, second_gap, after_jump]))
  entries = turns.map(((gap, turn)) => entry(company, gap, turn.step()))
  replayed = replay(company, entries)
  book = replayed.company.ledger

  for minute in 0..300 {
    expect book.legs.count(leg => leg.is_driven_by("Ann") and leg.span.from <= minute < leg.span.to)
      <= 1
  }

  total = tally.for_fleet(book)
  expect total.assigned() + total.unexplained == 81
  expect replay(company, replayed.accepted).company.ledger.legs == book.legs
}

// The times that the clerk gives one of two jumps, and how far its correction then gets.
data Attempt { is_first_jump: Bool, late: Lateness, is_proposed: Bool, is_confirmed: Bool }

test "however often a jump's times change, the journal takes every step that the ledger would" (
  attempts: List<Attempt>,
) {
  fresh = records.read(farm_file([
    first_gap,
    "move,,A,1970-01-01 04:00,1970-01-01 05:00,Yard,Yard,110,111,,",
    "move,,A,1970-01-01 07:00,1970-01-01 08:00,Yard,Yard,120,121,,",
  ]))

  var company = copy fresh, entries = List<Entry>()
  for attempt in attempts {
    index = if attempt.is_first_jump { 1 } else { 3 }
    whole = company.ledger.legs[index].movement.span
    var steps: List<Step> = [:reopen, :enter_times(span(whole.from + attempt.late, whole.to))]
    if attempt.is_proposed { steps.push(:propose(ann)) }
    if attempt.is_confirmed { steps.push(:confirm(ann)) }

    for step in steps {
      company.ledger.apply(index, step) catch _ { continue }
      entries.push(entry(company, index, step))
    }
  }

  replayed = replay(fresh, entries)
  expect replayed.misfits.is_empty() and replayed.company.ledger.legs == company.ledger.legs
}

type Turns = List<Turn> where it.size <= 60

test "when Ann turns up in another truck, every question and answer stays, and the latest counts" (
  turns: Turns,
) {
  var company = records.read(farm_file([first_gap])), entries = List<Entry>()
  for turn in turns {
    step = turn.step()
    company.ledger.apply(0, step) catch _ { continue }
    entries.push(entry(company, 0, step))
  }

  newer = records.read(farm_file([first_gap, second_gap.replace("move,,", "move,Ann,")]))
  found = replay(newer, entries)
  expect not found.misfits.any(it => it.step is :ask(_) | :answer(_))
  expect not found.misfits.any(it => named_in(it.step) == "Bo")
  expect replay(newer, found.accepted).company.ledger.legs == found.company.ledger.legs
  match found.accepted.last()?.step {
    some(:ask(question)) => expect found.company.ledger.legs[0].status == :asked(question)
    some(:answer(_)) => expect found.company.ledger.legs[0].status == :open
    else => {}
  }
}

test "a newer file with the same moves keeps every entry without asking" (
  world: World,
  acts: Acts,
  visits: Visits,
  seed: u32,
) {
  entries = journal_of(world.fleet([]), acts)
  newer = records.read(bare_file(shuffled(World { ..world, visits }.rows(), seed)))
  older = replay(world.fleet([]), entries).company.ledger
  expect consent.to_open(older, newer, entries, Consent {}) == :done(entries)
}

test "a gap that isn't asked about stands in a newer file just as it did" (
  world: World,
  acts: Acts,
  pick: u8,
  signer: Worker?,
  extra_miles: Bool,
) {
  company = world.fleet([])
  entries = journal_of(company, acts)
  var changed = copy world
  edit drive = changed.drives[Int(pick) % world.drives.size]
  drive.who = signer
  if extra_miles { drive.miles = (drive.miles + 1) % 12 }

  newer = changed.fleet([])
  older = replay(company, entries).company.ledger
  lost = loss_of(older, newer, entries)
  :done(kept) = consent.to_open(older, newer, entries, lost) else panic("she was asked twice")
  reloaded = replay(newer, kept)
  expect reloaded.accepted == kept and kept.size + lost.entries.size == entries.size
  for gap in older.legs {
    id = gap.movement.id()
    if entries.any(it => it.gap == id) and not lost.entries.any(it => it.gap == id) {
      expect reloaded.company.ledger.legs.has(gap)
    }
  }
}

// What the clerk does about one leg, and what a newer file then has in its place. A jump is given
// times that start `late`.
data Outcome { who: Worker, late: Lateness, is_confirmed: Bool, revision: Revision }
type Lateness = Int where 0 <= it <= 3
type Revision = unchanged | left_out | unsigned_move | signed_move(Worker)

fn revised_row(leg: Leg, revision: Revision) -> Text? {
  driver: Text = match revision {
    :left_out => return none
    :unchanged if leg.timing != :tracked => return none
    :unchanged => leg.assignment()?.person else ""
    :unsigned_move => ""
    :signed_move(who) => who.name
  }

  if leg.span.minutes() == 0 { return none }
  it = leg.movement
  times = "{write_minute(it.span.from)},{write_minute(it.span.to)}"
  route = "{it.origin.name},{it.destination.name}"
  "move,{driver},{it.truck},{times},{route},{it.start_reading},{it.end_reading},,"
}

test "whatever a newer file changes, each correction in it is one that was made, for the same times" (
  world: World,
  outcomes: [Outcome; 16],
) {
  company = world.fleet([])
  var tried = List<Entry>(), rows = world.rows().filter(row => not row.starts_with("move,"))
  for index, leg in company.ledger.legs {
    outcome = outcomes[index]
    times = Span { from: min(leg.span.from + outcome.late, leg.span.to), to: leg.span.to }
    made = Assignment { person: outcome.who.name, use: :driving }
    if leg.timing == :unknown { tried.push(entry(company, index, :enter_times(times))) }
    tried.push(entry(company, index, :propose(made)))
    if outcome.is_confirmed { tried.push(entry(company, index, :confirm(made))) }
    if revised_row(leg, outcome.revision) is some(row) { rows.push(row) }
  }

  // A file with no moves, or with someone in two trucks, is refused.
  newer = records.read(bare_file(rows)) catch _ { return }
  older = replay(company, tried)
  agreed = Consent {
    ..loss_of(older.company.ledger, newer, older.accepted),
    entries: older.accepted,
  }

  :done(kept) = consent.to_open(older.company.ledger, newer, older.accepted, agreed)
    else panic("she agreed to all")
  for gap in replay(newer, kept).company.ledger.legs {
    if gap.is_gap() and not gap.is_unexplained() {
      expect older.company.ledger.legs.any(
        it => it.movement == gap.movement and it.span == gap.span and it.status == gap.status
      )
    }
  }
}

// A file with just some of a world's moves, as when one week's follows another's.
fn excerpt(world: World, chosen: [Bool]) -> Fleet? {
  var rows = world.rows().filter(row => not row.starts_with("move,"))
  for i, row in world.rows().filter(row => row.starts_with("move,")) {
    if chosen[i] { rows.push(row) }
  }

  if not chosen[..world.drives.size].has(true) { return none }
  records.read(bare_file(rows))
}

test "the miles that she's asked about are those that would go, counting them a tenth at a time" (
  world: World,
  in_older: [Bool; 8],
  in_newer: [Bool; 8],
  decisions: Decisions,
) {
  older = worlds.decided(excerpt(world, in_older) else return, decisions).ledger
  newer = excerpt(world, in_newer) else return
  due = Truck.all
    .map(it => TruckMiles {
      truck: it.name,
      miles: pencil.left_behind(older, newer.ledger, it.name),
    })
    .filter(it => it.miles > 0)
    .sorted_by(it => it.truck[..])

  expect loss_of(older, newer, []).miles == due
  expect consent.to_open(older, newer, [], Consent { miles: due }) == :done([])

  // A yes to fewer miles isn't a yes to these.
  fewer = due.map(it => TruckMiles { ..it, miles: it.miles - 0.1 })
  expect due.is_empty() or consent.to_open(older, newer, [], Consent { miles: fewer }) is :needs(_)
}
