import ./acts { Act, Acts, Deed, journal_of }
import ./consent { Consent }
import ./example_files { bare_file, mill_file }
import ./helpers { is_same_fleet }
import ./ledger { TwoTrucks }
import ./records
import ./rows { BadRecord }
import ./spans
import ./worlds { Worker, World }

const signed = "move,Ann,A,2027-01-10 12:00,2027-01-10 14:00,Yard,Mill,100,190,,"

fn renamed(company: Fleet, person: Str, typed: Str, most_bytes: Int = 2_000_000) -> (Fleet, Text) {
  plan(company.people, person, typed).rewrite(company, most_bytes)
}

// Who is listed afterwards.
fn people_after(person: Str, typed: Str, rows: [Text] = []) -> Text {
  company = records.read_saved(mill_file([signed] + rows))
  renamed(company, person, typed).0.people.map(it => "{it.role.name} {it.name}").join(", ")
}

test people_after {
  "Bo", " Zed\u{a0}" => "driver Ann, driver Zed, mechanic Ed"
  "Bo", "BO"         => "driver Ann, driver BO, mechanic Ed"
  "Bo", "eD "        => "driver Ann, mechanic Ed"
  "Ed", "ANN"        => "driver Ann, driver Bo"
}

test "an empty name, the very name that they have, and a stranger are refused" {
  expect people_after("Bo", each("", "  ", "\u{a0}\t", "\u{200b}")) fails Obstacle.empty_name
  expect people_after("Bo", each("Bo", " Bo ")) fails Obstacle.same_name
  expect people_after("bo", "Zed") fails Obstacle.stranger("bo")
}

test "case goes by Unicode's rules, as it does in a file" {
  expect people_after("Bo", "RENE\u{301} STRAUSS", rows: ["mechanic,René Strauß,,,,,,,,,"])
    == "driver Ann, mechanic Ed, mechanic René Strauß"
}

test "saved work with one name in two cases can be mended, or joined by either spelling" {
  twice: List<Text> = ["mechanic,BO,,,,,,,,,"]
  expect people_after("BO", each("Bo", "bo"), rows: twice) == "driver Ann, driver Bo, mechanic Ed"
  for (typed, taken) in [("BO", "BO"), ("Bo", "Bo"), ("bo", "Bo")] {
    expect plan(records.read_saved(mill_file([signed] + twice)).people, "Ann", typed).to == taken
  }
}

test "two people can be one if their moves only touch, but not if they overlap" {
  next = "move,Bo,B,2027-01-10 14:00,2027-01-10 15:00,Mill,Mill,0,5,,"
  expect people_after("Ann", "Bo", rows: [next]) == "driver Bo, mechanic Ed"
  expect people_after("Ann", "Bo", rows: [next.replace("14:00", "13:59")]) fails TwoTrucks { .. }
}

test "a rename may take the records to their limit, but no further" {
  company =
    records.read(mill_file([signed] + List.filled(500, "seen,Ann,,2027-01-10 15:00,,Mill,,,,,")))

  // Her name is on three rows, and an accented letter is two bytes.
  size = renamed(company, "Ann", "Eve").1.size + 3
  expect renamed(company, "Ann", "Zoë", most_bytes: size).1.size == size
  expect renamed(company, "Ann", "Zoë", most_bytes: size - 1) fails Obstacle.too_large
}

test "a name that would take gigabytes is refused before they're written" {
  sightings = List.filled_by(20_000, minute => "seen,Ann,,{spans.write_minute(minute)},,Mill,,,,,")
  expect renamed(
    records.read(mill_file([signed] + sightings)),
    "Ann",
    "x".repeat(1_900_000),
  ) fails Obstacle.too_large
}

// The rows of a file that had always had the new name, going by their text alone.
fn rows_with(rows: [Text], from: Str, to: Str) -> List<Text> {
  var found = List<Text>()
  for row in rows {
    changed = row.replace(",{from},", ",{to},")
    is_second_listing = row.starts_with("driver,{from},") and rows.has(changed)
    if not is_second_listing and not found.has(changed) { found.push(changed) }
  }

  found
}

test "the records are those of a file that always had the name, or are refused as it is" (
  world: World,
  who: Worker,
  other: Worker?,
) {
  to = if other == who { "Zed" } else { other?.name else "Al" }
  always = bare_file(rows_with(world.rows(), who.name, to))
  (newer, text) = renamed(world.fleet([]), who.name, to) catch _ {
    expect records.read(always) fails BadRecord { .. }
    return
  }

  expect is_same_fleet(newer, records.read(always)) and is_same_fleet(newer, records.read(text))
}

// Makes Ann one with Bo after these acts, and gives who has each gap, and the steps that went. The
// gaps of trucks A and B overlap, and Bo is signed in to truck D during truck C's.
fn joined_after(acts: [(u8, Deed, Worker)]) -> Text {
  older = records.read(
    mill_file([
      "move,,A,2027-01-10 08:00,2027-01-10 09:00,Yard,Yard,0,5,,",
      "move,,B,2027-01-10 08:30,2027-01-10 09:30,Yard,Yard,0,5,,",
      "move,,C,2027-01-10 12:00,2027-01-10 13:00,Yard,Yard,0,5,,",
      "move,Bo,D,2027-01-10 12:30,2027-01-10 13:30,Yard,Yard,0,5,,",
    ])
      .replace("Ann", "ann")
      .replace("Bo", "bo")
      .replace("Ed", "cy")
  )

  entries = journal_of(older, acts.map(((gap, deed, who)) => Act { gap, deed, who }), apart: 1s)
  expect entries.size == acts.size
  (kept, lost) = agree_to(plan(older.people, "ann", "bo"), older, entries)
  legs = journal.replay(renamed(older, "ann", "bo").0, kept).company.ledger.legs
  drivers = legs[..3].map(leg => leg.assignment()?.person else "-")
  "{drivers.join(" ")}, lost [{lost.map(it => "{entries.find(it) else -1}").join(" ")}]"
}

// The entries that are kept once she has said yes, and those that she was told would go.
fn agree_to(change: Renaming, older: Fleet, entries: [Entry]) -> (List<Entry>, List<Entry>) {
  newer = change.fleet(older)
  asked = match consent.to_rename(change, newer, entries, [], Consent {}) {
    :done(_) => Consent {}
    :needs(needed) => needed
  }

  expect (asked.partner == change.to) == change.joins
  :done(kept) =
    consent.to_rename(change, newer, entries, [], asked) else panic("she was asked twice")
  (kept, asked.entries)
}

test "of two decisions that put one person in two trucks, the later goes" {
  expect joined_after([(0, :propose, :ann), (1, :propose, :bo), (1, :confirm, :bo)])
    == "bo - -, lost [1 2]"
  expect joined_after([(1, :propose, :bo), (0, :propose, :ann)]) == "- bo -, lost [1]"
}

test "a proposal that was disputed or taken back costs no other gap its decision" {
  undoing = each(Deed.dispute, :reopen)
  expect joined_after([(0, :propose, :ann), (1, :propose, :bo), (0, undoing, :ann)])
    == "- bo -, lost []"
  expect joined_after([(0, :propose, :ann), (1, :propose, :bo), (1, undoing, :bo)])
    == "bo - -, lost []"
}

test "steps that the other person's moves contradict go, and the gap's later ones stay" {
  expect joined_after([(2, :propose, :ann), (2, :confirm, :ann)]) == "- - -, lost [0 1]"
  expect joined_after([(2, :propose, :ann), (2, :dispute, :ann), (2, :propose, :cy)])
    == "- - cy, lost [0 1]"
}

fn each_step(person: Str) -> List<Entry> {
  made = Assignment { person, use: :yard_move }
  taken: List<Step> = [
    :propose(made),
    :confirm(made),
    :dispute(Dispute { person, reason: "Ann" }),
    :ask(Message { person, text: "Ann" }),
    :answer(Message { person, text: "Ann" }),
    :reopen,
  ]

  taken.map(step => Entry { gap: "Ann", step, at: Clock.now() })
}

test "a step changes only in its person's name, and someone else's not at all" {
  change = Renaming { from: "Ann", to: "Zed", joins: false }
  expect each_step("Ann").map(it => change.entry(it)) == each_step("Zed")
  expect each_step("Ann Lee").map(it => change.entry(it)) == each_step("Ann Lee")
}

test "a step that already counts for nothing is kept, and follows its person" {
  older = records.read(mill_file([signed]))
  misfit = Entry { gap: "gone", step: :ask(Message { person: "Bo", text: "Bo?" }), at: Clock.now() }

  change = plan(older.people, "Bo", "Zed")
  expect consent.to_rename(change, change.fleet(older), [misfit], [misfit], Consent {})
    == :done([Entry { ..misfit, step: :ask(Message { person: "Zed", text: "Bo?" }) }])
}

test "every gap keeps its history and its driver, but for steps that she's told of" (
  world: World,
  acts: Acts,
  who: Worker,
  other: Worker?,
) {
  older = world.fleet([])
  entries = journal_of(older, acts, apart: 1s)
  change = plan(older.people, who.name, if other == who { "Zed" } else { other?.name else "Al" })
  newer = change.fleet(older) catch _ { return }
  (kept, lost) = agree_to(change, older, entries)
  (before, after) = (journal.replay(older, entries).company, journal.replay(newer, kept))
  expect after.misfits.is_empty() and (change.joins or lost.is_empty())
  for i, leg in before.ledger.legs {
    id = leg.movement.id()
    expect kept.filter(it => it.gap == id)
      == entries.filter(it => it.gap == id and not lost.has(it)).map(it => change.entry(it))

    // A driver only comes off a gap if they'd be in another truck.
    driver = change.name(leg.assignment()?.person else continue)
    expect after.company.ledger.legs[i].is_driven_by(driver)
      or after.company.ledger.clash(driver, leg.movement.truck, leg.span) is not none
  }
}
