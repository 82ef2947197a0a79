import ./example_files { bare_file, mill_file }
import ./merging
import ./records
import ./renaming
import ./steps { Dispute, Step }
import ./worlds { Decisions, Visits, Worker, World }

const sunday: List<Text> = [
  "move,Ann,A,2027-01-10 12:00,2027-01-10 14:00,Yard,Mill,100,190,,",
  "move,,A,2027-01-10 20:00,2027-01-10 22:00,Mill,Yard,190,280,,",
]

const monday = "move,Ann,A,2027-01-11 05:00,2027-01-11 07:00,Yard,Mill,300,390,,"
const ann = Assignment { person: "Ann", use: :driving }

// Proposes Ann for the first gap, adds each row as a file, and gives the lines that are left.
fn lines_after(
  added: [Text],
  rows: [Text] = sunday,
  made: Assignment = ann,
  limits: Limits = Limits {},
) -> List<Text> {
  fresh = records.read(mill_file(rows))
  gap = fresh.ledger.legs.first_where(leg => leg.is_gap()) else panic("there's no gap")
  entries = [Entry { gap: gap.movement.id(), step: :propose(made), at: Clock.now() }]
  var company = journal.replay(fresh, entries).company, notices = List<Notice>()
  for row in added {
    merged = merging.merge(company, records.read_added(bare_file([row]), company))
    newer = journal.replay(merged.company, entries).company
    notices = after_add(notices, company, newer, limits)
    company = newer
  }

  notices.map(it => "{it.person}: {it.was.label()} to {it.now.label()}")
}

test "a line comes with a new verdict, outlasts other adds, and gives way to a newer one" {
  harmless = "seen,Bo,,2027-01-10 22:10,,Mill,,,,,"
  expect lines_after([harmless]) == []
  expect lines_after([monday, harmless]) == ["Ann: Within limits to Over a limit"]
  expect lines_after([monday, harmless.replace("Bo", "Ann")]) == ["Ann: Over a limit to Ruled out"]
}

test "a verdict that gets better has a line too" {
  far = "seen,Ann,,2027-01-10 22:10,,Mill,,,,,"
  expect lines_after([far, "seen,Ann,,2027-01-10 22:05,,Yard,,,,,"])
    == ["Ann: Ruled out to Within limits"]
}

test "a line goes when an add takes its person off the gap, or signs them in for it" {
  expect lines_after([monday, "move,Ann,B,2027-01-10 21:00,2027-01-10 21:30,Yard,Shop,500,505,,"])
    == []
  expect lines_after([monday, sunday[1].replace("move,,", "move,{each("Ann", "Bo")},")]) == []
}

test "the verdicts go by the company's limits, and by what the move counts as" {
  expect lines_after([monday], limits: Limits { window: 20 * 60 })
    == ["Ann: Within limits to Rest cut short"]

  shunt: List<Text> = ["move,,A,2027-01-10 20:00,2027-01-10 20:10,Yard,Yard,100,101,,"]
  all_day = "duty,Ann,,2027-01-10 05:00,2027-01-10 21:00,Yard,,,,,"
  expect lines_after([all_day], rows: shunt) == ["Ann: Within limits to Over a limit"]
  expect lines_after([all_day], rows: shunt, made: Assignment { ..ann, use: :yard_move }) == []
}

test "only a confirmation leaves a gap's line, and no step touches another gap's" {
  notices = ["one", "two"].map(gap => Notice {
    gap,
    person: "Ann",
    was: :candidate(:within_limits),
    now: :ruled_out,
  })

  step: Step = each(:confirm(ann), :reopen, :dispute(Dispute { person: "Ann", reason: "" }))
  left = after_step(notices, Entry { gap: "one", step, at: Clock.now() }).map(it => it.gap)
  expect left.join(" ") == if step == :confirm(ann) { "one two" } else { "two" }
}

// What the whole ranking shows for a gap's own person.
fn shown(company: Fleet, gap: Leg, limits: Limits) -> Text {
  diaries = company.diaries()
  if evidence.lineup(diaries, gap).ruled_out.any(it => gap.is_driven_by(it.person.name)) {
    return "Ruled out"
  }

  diary = (diaries.first_where(it => gap.is_driven_by(it.person.name))
    else panic("no diary")).without(gap)
  effects.effect(timesheet_of(diary), gap.span, :driving, limits).verdict(gap, diary).label
}

test "there's a line just for each correction whose ranking shows another verdict" (
  world: World,
  decisions: Decisions,
  visits: Visits,
) {
  limits = Limits { rest: 12, pause: 3, driving: 14, window: 25, stint: 9, week: 40 }
  older = world.fleet(decisions)
  newer = World {
    ..world,
    visits: (visits + world.visits)[..min(10, visits.size + world.visits.size)],
  }.fleet(decisions)

  var due = List<Text>()
  for gap in newer.ledger.legs.filter(leg => leg.is_gap() and not leg.is_unexplained()) {
    (was, now) = (shown(older, gap, limits), shown(newer, gap, limits))
    if was != now { due.push("{gap.movement.id()}: {was} to {now}") }
  }

  lines =
    after_add([], older, newer, limits).map(it => "{it.gap}: {it.was.label()} to {it.now.label()}")
  expect lines.sorted() == due.sorted()
}

test "after a rename, a gap has a new line just if its verdict changed, and otherwise its old one" (
  world: World,
  decisions: Decisions,
  who: Worker,
  other: Worker?,
) {
  limits = Limits { rest: 12, pause: 3, driving: 14, window: 25, stint: 9, week: 40 }
  (fresh, older) = (world.fleet([]), world.fleet(decisions))
  change =
    renaming.plan(fresh.people, who.name, if other == who { "Zed" } else { other?.name else "Al" })
  var newer = change.fleet(fresh) catch _ { return }

  var notices = List<Notice>()
  for index, gap in older.ledger.legs {
    if not gap.is_gap() { continue }
    person = gap.assignment()?.person else continue
    notices.push(Notice { gap: gap.movement.id(), person, was: :ruled_out, now: :ruled_out })
    made = Assignment { person: change.name(person), use: :driving }
    newer.ledger.apply(index, :enter_times(gap.span)) catch _ {}
    newer.ledger.apply(index, :propose(made)) catch _ { continue }
    if gap.status is :confirmed(_) { newer.ledger.apply(index, :confirm(made)) }
  }

  var due = List<Text>()
  for index, gap in newer.ledger.legs {
    if not gap.is_gap() { continue }
    person = gap.assignment()?.person else continue
    (was, now) = (shown(older, older.ledger.legs[index], limits), shown(newer, gap, limits))
    expect change.joins or was == now
    verdicts = if was == now { "Ruled out to Ruled out" } else { "{was} to {now}" }
    due.push("{gap.movement.id()}: {person}, {verdicts}")
  }

  lines = after_rename(notices, change, older, newer, limits)
    .map(it => "{it.gap}: {it.person}, {it.was.label()} to {it.now.label()}")
  expect lines.sorted() == due.sorted()
}

test "a line goes with the decision that a rename drops" {
  fresh = records.read(mill_file([sunday[1], sunday[1].replace(",A,", ",B,")]))
  var older = copy fresh
  older.ledger.apply(0, :propose(ann))
  older.ledger.apply(1, :propose(Assignment { ..ann, person: "Bo" }))
  notices = [(0, "Ann"), (1, "Bo")].map(((index, person)) => Notice {
    gap: older.ledger.legs[index].movement.id(),
    person,
    was: :candidate(:within_limits),
    now: :ruled_out,
  })

  change = renaming.plan(fresh.people, "Bo", "Ann")
  var newer = change.fleet(fresh)
  newer.ledger.apply(0, :propose(ann))
  expect after_rename(notices, change, older, newer, Limits {}) == notices[..1]
}
