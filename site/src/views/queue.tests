import test_tabs { css, open_tab }
import ../rules/example_files { farm_file, three_stops }
import ../rules/spans { write_minute }
import ./helpers { candidates, open_file, open_gap, progress, standings }

with test_tabs

test "the queue has every gap in order of time, including an odometer's jump" {
  tab = open_tab("/")
  expect progress(tab) == "136.6 miles unexplained, in 8 gaps"
  expect tab.texts(css(".gaps li")) == [
    "Truck 214 32.5 mi Mon, Jan 4, 17:30 Likeliest: Dana Okafor",
    "Truck 221 9.8 mi Tue, Jan 5, 00:40 Likeliest: Luis Herrera",
    "Truck 236 0.4 mi Tue, Jan 5, 10:12 Likeliest: Ray Dombrowski",
    "Truck 236 21.3 mi Wed, Jan 6, 09:20 Likeliest: Ray Dombrowski",
    "Truck 207 18.5 mi Wed, Jan 6, 09:40 Likeliest: Marcus Tate",
    "Truck 230 14.6 mi Wed, Jan 6, 14:53 Odometer jumped",
    "Truck 207 39.2 mi Thu, Jan 7, 07:05 Likeliest: Walt Brennan",
    "Truck 221 0.3 mi Thu, Jan 7, 11:41 Likeliest: Luis Herrera",
  ]
}

test "a number that's out of range opens the nearest gap" {
  expect open_gap(99).texts(css("h1")) == ["Who drove these 0.3 miles?"]
  expect open_gap(-1).texts(css("h1")) == ["Who drove these 32.5 miles?"]
}

test "a long queue draws only the rows near the gap that's open" {
  moves = List.filled_by(300, i => {
    "move,,A,{write_minute(i * 60)},{write_minute(i * 60 + 30)},Yard,Yard,{i * 10},{i * 10 + 10},,"
  })

  tab = open_tab("/")
  open_file(tab, "long.csv", farm_file(moves))
  tab.visit("/?gap=250")
  expect progress(tab) == "3,000.0 miles unexplained, in 300 gaps"
  expect tab.texts(css(".gaps [aria-current]"))
    == ["Truck A 10.0 mi Sun, Jan 11, 09:00 No evidence"]
  expect tab.count(css(".gaps a")) < 100
}

test "nobody is called the likeliest in a tie, or when nobody could have been there" {
  tab = open_tab("/")
  open_file(tab, "tie.csv", farm_file([
    "duty,Ann,,2027-01-05 06:00,2027-01-05 14:00,Yard,,,,,",
    "duty,Bo,,2027-01-05 06:00,2027-01-05 14:00,Yard,,,,,",
    "move,,A,2027-01-05 08:00,2027-01-05 08:30,Yard,Yard,0,9,,",
    "move,,B,2027-01-05 09:00,2027-01-05 09:30,Port,Port,0,9,,",
  ]))
  tab.visit("/?gap=2")
  expect standings(tab) == ["2 equally likely", "Nobody could reach it"]
  expect tab.is_visible("The records put everyone somewhere else. Ask for an explanation.")

  tab.click("Ask for an explanation")
  tab.click("Save the question")
  expect tab.is_visible("Choose a person, and write a question.")
}

test "a driver who forgot to sign in for three moves is the likeliest for each" {
  tab = open_tab("/")
  open_file(tab, "stops.csv", three_stops)
  tab.visit("/?gap=2")
  expect standings(tab) == ["Likeliest: Zoe", "Likeliest: Zoe", "Likeliest: Zoe"]
  expect candidates(tab) == ["Zoe", "Bo", "Ed"]
  expect tab.texts(css(".points")) == ["Weak 20", "Weak 10", "No evidence 0"]
  expect tab.texts(css(".clues li:not(.muted)"))
    == ["Was the last to drive truck A +10", "Was the next to drive truck A +10"]

  ed_next = three_stops.replace("Zoe,A,2027-01-05 12:20", "Ed,A,2027-01-05 12:20")
  open_file(tab, "handover.csv", ed_next)
  tab.visit("/?gap=2")
  expect standings(tab)[1] == "3 equally likely"
}
