// What becomes of a gap's questions when new records put someone who was proposed in another truck.
import csv
import test_tabs { BrowserTab, css, open_tab }
import ../rules/example_files { bare_file }
import ./helpers {
  add_rows, ask_to_rename, downloaded, go_to, open_file, open_two_anns, propose, question, queue,
  refusal, texts_on, two_anns,
}

with test_tabs

const ann_elsewhere = "move,Ann,C,2027-01-10 09:00,2027-01-10 10:00,Mill,Mill,1,20,,"

fn ask(tab: BrowserTab, person: Str) {
  go_to(tab, "queue")
  tab.click("Ask for an explanation")
  tab.type("Who to ask", person)
  tab.type("Question", "Who?")
  tab.click("Save the question")
}

type Way = add | open | join

// Bo is asked, and Ann disputes a proposal. Then come so many of Ed's question and answer, and
// the records that put her in truck C.
fn contradict_ann(way: Way, eds_steps: Int) -> BrowserTab {
  tab = open_two_anns(
    more: if way == :join { [ann_elsewhere.replace("Ann", "Ann Lee")] } else { [] }
  )
  ask(tab, "Bo")
  propose(tab, "Ann")
  go_to(tab, "corrections")
  tab.click("Dispute truck A on Sun, Jan 10, 09:00")
  tab.type("Reason", "No")
  tab.click("Save the dispute")
  if eds_steps > 0 { ask(tab, "Ed") }
  if eds_steps > 1 {
    tab.click("Record the answer")
    tab.type("What they said", "I saw Bo take it")
    tab.click("Save the answer")
  }

  match way {
    :add => add_rows(tab, "c.csv", [ann_elsewhere])
    :open => open_file(tab, "c.csv", bare_file(two_anns + [ann_elsewhere]))
    :join => ask_to_rename(tab, "Ann", "Ann Lee")
  }

  if way != :open {
    expect question(tab).contains("09:00: Proposed as Ann's driving. Ann disputed it: “No” To keep")
  }

  tab.click("Drop and {if way == :join { "rename" } else { way.name }}")
  tab
}

fn slips(tab: BrowserTab) -> List<Text> {
  texts_on(tab, "corrections", ".slip h2 > span:last-child")
}

test "a question and its answer outlast someone else's proposal" {
  set_time_limit(120s)
  tab = contradict_ann(each(Way.add, :open, :join), 2)
  history: List<Text> = ["Asked Bo: “Who?”", "Asked Ed: “Who?”", "Ed answered: “I saw Bo take it”"]
  for _ in 0..2 {
    expect queue(tab) == ["Truck A 90.0 mi Sun, Jan 10, 09:00 Answered by Ed"]
    expect tab.texts(css(".story li span")) == history and slips(tab).is_empty()
    sheet = csv.rows(downloaded(tab, "Download the report"), ',')[1..]
    expect sheet[1][12].lines().map(line => Text(line.cut(' ').1 else "")) == history
    tab.reload()
  }
}

test "the latest question that's left is the one that's open" {
  set_time_limit(120s)
  (eds_steps, asked) = each((1, "Ed"), (0, "Bo"))
  tab = contradict_ann(:add, eds_steps)
  expect queue(tab) == ["Truck A 90.0 mi Sun, Jan 10, 09:00 Asked {asked}"]
  expect slips(tab) == [asked]
}

test "a question that a proposal ended stays so, though that's taken back and then dropped" {
  tab = open_two_anns()
  ask(tab, "Bo")
  propose(tab, "Ann")
  tab.click("Take back")
  expect slips(tab).is_empty()

  add_rows(tab, "c.csv", [ann_elsewhere])
  expect question(tab).contains("c.csv: Truck A, Sun, Jan 10, 09:00: Proposed as Ann's driving. To")
  tab.click("Drop and add")
  expect queue(tab) == ["Truck A 90.0 mi Sun, Jan 10, 09:00 Likeliest: Ann Lee"]
  expect tab.texts(css(".story li span")) == ["Asked Bo: “Who?”", "Put back in the queue."]
  expect slips(tab).is_empty()
}

test "a second question is still refused while the first is open" {
  tab = open_two_anns()
  go_to(tab, "queue")
  tab.click("Ask for an explanation")
  ask(open_tab("/"), "Bo")
  tab.click("Save the question")
  expect refusal(tab) == "This gap has changed since, so that no longer applies."
}
