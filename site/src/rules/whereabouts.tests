import ./example_files { farm_file }
import ./legs { Assignment }
import ./pencil
import ./records
import ./worlds { Decisions, World }

test "someone is ruled out just if no times would do, trying every minute of a jump" (
  world: World,
  decisions: Decisions,
) {
  company = world.fleet(decisions)
  for gap in company.ledger.legs.filter(leg => leg.is_gap()) {
    for diary in company.diaries() {
      expect (alibi(diary.without(gap), gap) is none)
        == pencil.could_drive(company, diary.person.name, gap)
    }
  }
}

test "the record that disagrees is the first that's out of reach, looking outward from the gap" (
  world: World,
  decisions: Decisions,
) {
  company = world.fleet(decisions)
  for gap in company.ledger.legs.filter(leg => leg.is_gap()) {
    for diary in company.diaries() {
      due = pencil.disagreement_at(company, diary.person.name, gap)
      expect disagreement(diary, gap).map(fix => Int(fix.at)) == due
    }
  }
}

test "of two records that are out of reach by as long, the earlier is shown" {
  (after, shown) = each(("10:35", "Port"), ("10:34", "Farm"))
  company = records.read(farm_file([
    "seen,Ann,,1970-01-01 09:50,,Farm,,,,,",
    "seen,Ann,,1970-01-01 09:55,,Port,,,,,",
    "move,,A,1970-01-01 10:00,1970-01-01 10:30,Yard,Yard,0,9,,",
    "seen,Ann,,1970-01-01 {after},,Farm,,,,,",
  ]))

  expect disagreement(company.diaries()[0], company.ledger.legs[0])?.place.name == shown
}

// Truck A turns up at the port, 140 miles on, between 01:00 and 03:30. The farm is halfway.
fn alibi_if_seen_at_the_farm(clock: Str) -> Alibi? {
  company = records.read(farm_file([
    "move,,A,1970-01-01 00:30,1970-01-01 01:00,Yard,Yard,90,100,,",
    "move,,A,1970-01-01 03:30,1970-01-01 04:00,Port,Port,240,241,,",
    "seen,Ann,,1970-01-01 {clock},,Farm,,,,,",
  ]))

  alibi(company.diaries()[0], company.ledger.legs[1])
}

test "someone who has another truck's jump of no minutes is free from the minute after" {
  var company = records.read(farm_file([
    "move,,A,1970-01-01 00:30,1970-01-01 01:00,Yard,Yard,90,100,,",
    "move,,A,1970-01-01 01:{each(30, 31)},1970-01-01 02:00,Yard,Yard,140,141,,",
    "move,,B,1970-01-01 00:40,1970-01-01 01:00,Yard,Yard,0,1,,",
    "move,,B,1970-01-01 01:00,1970-01-01 01:10,Yard,Yard,2,3,,",
  ]))

  // Truck A's 40 miles take half an hour.
  (instant, jump) = (company.ledger.legs[2], company.ledger.legs[4])
  company.ledger.apply(2, :enter_times(instant.span))
  company.ledger.apply(2, :propose(Assignment { person: "Ann", use: :driving }))
  expect (alibi(company.diaries()[0], jump) is none) == (jump.span.minutes() == 31)
}

test "in a jump's one minute, what ends goes before what begins only among records at one place" {
  (duty_place, before) = each(("Farm", Event.clocked_out), ("Silo", Event.started("B")))
  company = records.read(farm_file([
    "place,Silo,,,,,,,,41,-77",
    "move,,A,1970-01-01 00:30,1970-01-01 01:00,Yard,Yard,90,100,,",
    "move,,A,1970-01-01 01:00,1970-01-01 02:00,Yard,Yard,102,110,,",
    "move,Ann,B,1970-01-01 01:00,1970-01-01 02:00,Farm,Farm,0,1,,",
    "duty,Ann,,1970-01-01 00:00,1970-01-01 01:00,{duty_place},,,,,",
  ]))

  jump = company.ledger.legs[1]
  near = trail(company.diaries()[0], jump.movement, jump.span)
  expect near.before?.event == before and near.after?.event == :started("B")
}

test "someone who was seen halfway through a jump isn't ruled out for driving under 80 mph" {
  expect ["02:03", "02:04", "02:26", "02:27"].map(alibi_if_seen_at_the_farm)
    == [some(:never_free), none, none, some(:never_free)]
}
