import test_tabs { BrowserTab, css, open_tab }
import ../rules/example_files { farm_file }
import ./helpers {
  candidates, go_to, open_file, open_gap, progress, refusal, save_times, standings, status,
}

with test_tabs

test "a question and its answer are kept, and leave the miles unexplained" {
  tab = open_gap(2)
  tab.click("Ask for an explanation")
  expect tab.value("Who to ask") == "Luis Herrera"
  tab.type("Question", "Did you move it?")
  tab.click("Save the question")
  expect standings(tab)[1] == "Asked Luis Herrera"
  expect progress(tab) == "136.6 miles unexplained, in 8 gaps"

  tab.click("Record the answer")
  tab.click("Save the answer")
  expect refusal(tab) == "Write down what they said."
  tab.type("What they said", "Security moved me on.")
  tab.click("Save the answer")
  expect standings(tab)[1] == "Answered by Luis Herrera"
  expect status(tab) == "Luis Herrera answered: “Security moved me on.”"

  tab.click("Propose Luis Herrera")
  expect tab.texts(css(".story li span")) == [
    "Asked Luis Herrera: “Did you move it?”",
    "Luis Herrera answered: “Security moved me on.”",
    "Proposed as Luis Herrera's driving.",
  ]
}

test "a question that's blank or canceled saves nothing, and one that's saved can be dropped" {
  tab = open_gap(2)
  tab.click("Ask for an explanation")
  tab.type("Question", "  ")
  tab.click("Save the question")
  expect refusal(tab) == "Choose a person, and write a question."
  tab.press("escape")
  expect tab.is_disabled("Undo")

  tab.click("Ask for an explanation")
  tab.type("Who to ask", "Priya Nair")
  tab.click("Save the question")
  expect status(tab) == "Waiting for Priya Nair to explain."
  tab.click("Drop the question")
  expect standings(tab)[1] == "Likeliest: Luis Herrera"
}

test "a question is refused if another tab has assigned the gap meanwhile" {
  (first, second) = (open_gap(1), open_gap(1))
  first.click("Ask for an explanation")
  second.click("Propose Dana Okafor")
  first.click("Save the question")
  expect refusal(first) == "This gap has changed since, so that no longer applies."
  expect standings(second)[0] == "Proposed: Dana Okafor"
}

test "a question is refused if another tab has opened a file without that person" {
  text = farm_file(["move,,A,2027-01-05 10:00,2027-01-05 10:30,Yard,Yard,100,104,,"])
  tab = open_tab("/")
  open_file(tab, "monday.csv", text)
  tab.visit("/?gap=1")
  tab.click("Ask for an explanation")
  tab.type("Question", "Did you move it?")
  open_file(open_tab("/"), "tuesday.csv", text.replace("Ann", "Cy"))
  tab.click("Save the question")
  expect refusal(tab) == "Ann is no longer in the records."
  expect tab.value("Question") == "Did you move it?"
}

test "a jump needs believable times before it can be assigned" {
  tab = open_gap(6)
  expect tab.count(css(".verdict")) == 0 and not tab.is_visible("Propose Priya Nair")
  tab.click("Enter the times")
  save_times(tab, from: "2027-01-06T22:00", to: "2027-01-06T21:00")
  expect refusal(tab) == "Give both times, with the start first."
  save_times(tab, from: "2027-01-06T14:00", to: "2027-01-06T15:00")
  expect refusal(tab).ends_with("from Wed, Jan 6, 14:53 to Thu, Jan 7, 06:45.")
  save_times(tab, from: "2027-01-06T21:20", to: "2027-01-06T21:30")
  expect refusal(tab) == "14.6 miles take at least 11m."

  // Priya was off from 15:08 until 06:30.
  save_times(tab, from: "2027-01-06T21:20", to: "2027-01-06T21:50")
  expect candidates(tab)[..2] == ["Tess Lindqvist", "Priya Nair"]
  tab.click("Priya Nair")
  expect tab.texts(css(".rest"))[0].starts_with("Rest falls from 15h 22m to 8h 40m.")
  tab.click("Propose Priya Nair")
  expect progress(tab) == "122.0 miles unexplained, in 7 gaps"
}

type Form = question | answer | times

// What another tab's file changes, while a form is open on a jump.
table Revision | old_text: Str              | new_text: Str {
  other_person | "Bo"                       | "Cy"
  this_person  | "Ann"                      | "Cy"
  the_yard     | "yard,Yard"                | "place,Yard"
  filled_in    | "place,Port,,,,,,,,42,-77" | "move,,A,2027-01-05 06:00,2027-01-05 18:00,Yard,Yard,50,70,,"
}

fn steps_that_count(tab: BrowserTab) -> Int {
  tab.texts(css(".story li")).count(line => not line.starts_with("No longer fits"))
}

test "whatever file another tab has opened, a form either adds to the story or says why not" {
  set_time_limit(120s)
  (form, revision) = (Form.all[each(0..3)], Revision.all[each(0..4)])
  text = farm_file([
    "move,Ann,A,2027-01-05 05:00,2027-01-05 06:00,Yard,Yard,0,50,,",
    "move,Ann,A,2027-01-05 18:00,2027-01-05 19:00,Yard,Yard,70,100,,",
  ])

  tab = open_tab("/")
  open_file(tab, "monday.csv", text)
  go_to(tab, "queue")
  tab.click(if form == :times { "Enter the times" } else { "Ask for an explanation" })
  if form == :answer {
    tab.click("Save the question")
    tab.click("Record the answer")
    tab.type("What they said", "It was me.")
  }

  other = open_tab("/?screen=records")
  open_file(other, "tuesday.csv", text.replace(revision.old_text, revision.new_text))
  if other.is_visible("Drop and open") { other.click("Drop and open") }
  told = steps_that_count(tab)
  tab.click("Save the {form.name}")
  is_refused = not refusal(tab).is_empty()
  tab.reload()
  expect steps_that_count(tab) == if is_refused { told } else { told + 1 }
  if revision is :other_person | :the_yard { expect not is_refused }
}
