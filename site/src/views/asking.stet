// Asks the clerk before an open, an add or a rename drops anything, or makes two people one.
import widgets/dialog
import ../desk
import ../rules/consent { Consent, Outcome }
import ../rules/journal { Entry, count_gaps }
import ../sentences
import ../words

const keep_a_copy = "To keep a copy, cancel and download the report first."

pub type Request = open(file: Text) | add(file: Text) | rename(person: Text)

// Tries a change until she has agreed to all that it needs, or returns none if she cancels. Another
// tab may decide more while a question is open, and then she's asked again.
pub fn with_consent<T: Owned, E>(request: Request, attempt: fn(Consent) -> Outcome<T> fails E) -> T?
    fails E {
  var agreed = Consent {}
  loop {
    needed = match await attempt(agreed) {
      :done(made) => return made
      :needs(needed) => needed
    }

    is_sure = await dialog.confirm(
      title(request, needed),
      detail: detail(request, needed).join("\n\n"),
      accept: yes(request, needed),
      is_destructive: needed.drops_anything(),
    )

    if not is_sure { return none }
    agreed = needed
  }
}

fn title(request: Request, needed: Consent) -> Text {
  if request is :rename(person) and needed.partner is some(partner) {
    return "Make {person} and {partner} one person?"
  }

  if needed.entries.is_empty() { return "Drop these unexplained miles?" }
  "Drop the decisions on {count_gaps(needed.entries).with_noun("gap", "gaps")}?"
}

// The question's paragraphs.
fn detail(request: Request, needed: Consent) -> List<Text> {
  match request {
    :open(file) => detail_of_open(file, needed)
    :add(file) => ["These don't fit {file}:", steps_by_gap(needed.entries), keep_a_copy]
    :rename(_) => detail_of_rename(needed)
  }
}

fn detail_of_open(file: Str, needed: Consent) -> List<Text> {
  if needed.miles.is_empty() { return ["They don't fit {file}. {keep_a_copy}"] }
  cause = if needed.entries.is_empty() {
    "{file} leaves"
  } else {
    "They don't fit {file}. It also leaves"
  }

  trucks = needed.miles.map(it => "Truck {it.truck}: {words.miles(it.miles)} miles")
  ["{cause} these unexplained miles behind:", trucks.join("\n"), keep_a_copy]
}

fn detail_of_rename(needed: Consent) -> List<Text> {
  var parts = List<Text>()
  if needed.partner is some(partner) {
    parts.push("Their records and hours are put together, under {partner}'s name and role.")
  }

  if not needed.entries.is_empty() {
    parts.push("These decisions would no longer fit, and would be dropped:")
    parts.push(steps_by_gap(needed.entries))
    parts.push(keep_a_copy)
  }

  parts
}

fn yes(request: Request, needed: Consent) -> Text {
  match request {
    :open(_) => "Drop and open"
    :add(_) => "Drop and add"
    :rename(_) => if needed.drops_anything() { "Drop and rename" } else { "Make them one" }
  }
}

// A line for each gap, in the queue's order. It has the steps too, since the gap's others may stay.
fn steps_by_gap(entries: [Entry]) -> Text {
  var steps = Map<Text, Text>()
  for entry in entries {
    steps.get_or_insert(entry.gap, "").add(" {sentences.step(entry.step)}")
  }

  var lines = List<Text>()
  for gap in desk.gaps {
    if steps.swap_remove(gap.movement.id()) is some(taken) {
      lines.push("{words.gap(gap)}:{taken}")
    }
  }

  (lines + steps.map((_, taken) => "A gap that's no longer in the records:{taken}")).join("\n")
}
