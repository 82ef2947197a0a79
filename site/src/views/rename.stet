// The dialog in which the clerk corrects a person's name.
import icons { Icon }
import widgets/dialog
import widgets/toasts
import ../desk
import ../rules/journal { Loss }
import ../rules/ledger { TwoTrucks }
import ../rules/renaming { Consent, Obstacle }
import ../sentences
import ../words
import ./losses { keep_a_copy, loss_title, steps_by_gap }

pub view RenameButton() {
  var is_open = false
  var person = ""
  var typed = ""
  var problem: Text? = none

  fn open() {
    @person = ""
    @typed = ""
    @problem = none
    @is_open = true
  }

  // The form gives way to any question, and comes back as it was if the rename is refused.
  action submit() {
    skip if running

    @is_open = false
    @problem = await rename(@person, @typed)
    @is_open = @problem is not none
  }

  // The form outlasts its button, to say so if another tab has started over.
  if desk.can_add {
    <button on.click={open()}><Icon name={icons.pencil}/>"Rename a person"</button>
  }
  if @is_open {
    <dialog.AlertDialog aria-label="Rename a person" on.close={@is_open = false}>
      <form on.submit={submit()}>
        <h2>"Rename a person"</h2>
        <label>
          "Person"
          <select value={edit @person}>
            <option value="">"Choose someone"</option>
            for each in desk.company.people { <option value={each.name}>{each.name}</option> }
          </select>
        </label>
        <label>"New name" <input autocomplete="off" value={edit @typed}/></label>
        <p class="muted">
          "To make two people one, type the other's name. Files that you add later are read as they're written."
        </p>
        if @problem is some(message) { <p class="alert danger" role="alert">{message}</p> }
        <footer>
          <button type="button" on.click={@is_open = false}>"Cancel"</button>
          <button class="primary">"Rename"</button>
        </footer>
      </form>
    </dialog.AlertDialog>
  }
}

// Returns why it was refused, if it was. Another tab may decide more while the question is open,
// and then it's asked again.
fn rename(person: Text, typed: Text) -> Text? {
  if person.is_empty() { return "Choose a person." }
  var agreed = Consent {}
  loop {
    outcome = await desk.rename(person, typed, agreed) catch reason {
      return match reason {
        Obstacle(obstacle) => explain(obstacle, person)
        TwoTrucks(clash) => explain_clash(clash, person)
      }
    }

    match outcome {
      :renamed(change) => {
        toasts.show(sentences.rename(change))
        return none
      }
      :nobody_to_rename => return "The records that this was for are no longer open."
      :needs(consent) => {
        is_sure = await dialog.confirm(
          title(consent, person),
          detail: detail(consent),
          accept: if consent.entries.is_empty() { "Make them one" } else { "Drop and rename" },
          is_destructive: not consent.entries.is_empty(),
        )

        if not is_sure { return none }
        agreed = consent
      }
    }
  }
}

fn title(consent: Consent, person: Str) -> Text {
  partner = consent.partner else return loss_title(Loss { entries: consent.entries })
  "Make {person} and {partner} one person?"
}

fn detail(consent: Consent) -> Text {
  var parts = List<Text>()
  if consent.partner is some(partner) {
    parts.push("Their records and hours are put together, under {partner}'s name and role.")
  }

  if not consent.entries.is_empty() {
    parts.push("These decisions would no longer fit, and would be dropped:")
    parts.push(steps_by_gap(consent.entries).join("\n"))
    parts.push(keep_a_copy)
  }

  parts.join("\n\n")
}

fn explain(obstacle: Obstacle, person: Str) -> Text {
  match obstacle {
    :stranger(name) => "{name} is no longer in the records."
    :empty_name => "Type the new name."
    :same_name => "{person} already has that name."
    :too_large => "That name would take the records over 2 MB."
  }
}

fn explain_clash(clash: TwoTrucks, person: Str) -> Text {
  (one, other) = (clash.one, clash.other)
  partner = other.assignment()?.person else panic("a clash is with nobody")
  when = words.moment(max(one.span.from, other.span.from))
  "{person} and {partner} can't be one person. On {when}, {person} was in truck {one.movement.truck} and {partner} was in truck {other.movement.truck}."
}
