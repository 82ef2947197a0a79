// The words in which the clerk is asked before decisions or miles are dropped.
import ../desk
import ../rules/journal { Entry, Loss, count_gaps }
import ../sentences
import ../words

pub const keep_a_copy = "To keep a copy, cancel and download the report first."

// A line for each gap, in the queue's order. It has the steps too, since the gap's others may stay.
pub fn steps_by_gap(entries: [Entry]) -> List<Text> {
  var steps = Map<Text, Text>()
  for entry in entries {
    steps.get_or_insert(entry.gap, "").add(" {sentences.step(entry.step)}")
  }

  var lines = List<Text>()
  for gap in desk.gaps {
    if steps.swap_remove(gap.movement.id()) is some(taken) {
      lines.push("{words.gap(gap)}:{taken}")
    }
  }

  lines + steps.map((_, taken) => "A gap that's no longer in the records:{taken}")
}

pub fn loss_title(lost: Loss) -> Text {
  if lost.entries.is_empty() { return "Drop these unexplained miles?" }
  "Drop the decisions on {count_gaps(lost.entries).with_noun("gap", "gaps")}?"
}

pub fn loss_detail(lost: Loss, name: Str) -> Text {
  if lost.miles.is_empty() { return "They don't fit {name}. {keep_a_copy}" }
  cause = if lost.entries.is_empty() {
    "{name} leaves"
  } else {
    "They don't fit {name}. It also leaves"
  }

  trucks = lost.miles.map(it => "Truck {it.truck}: {words.miles(it.miles)} miles")
  "{cause} these unexplained miles behind:\n\n{trucks.join("\n")}\n\n{keep_a_copy}"
}
