// The dialog in which the clerk corrects a person's name.
import icons { Icon }
import widgets/dialog
import widgets/toasts
import ../desk
import ../rules/ledger { TwoTrucks }
import ../rules/renaming { Obstacle }
import ../sentences
import ../words
import ../work/changes { NoRecords }
import ./asking { with_consent }

pub view RenameButton() {
  var is_open = false
  var person = ""
  var typed = ""
  var problem: Text? = none

  fn open() {
    @person = ""
    @typed = ""
    @problem = none
    @is_open = true
  }

  // The form gives way to any question, and comes back as it was if the rename is refused.
  action submit() {
    skip if running

    @is_open = false
    @problem = await rename(@person, @typed)
    @is_open = @problem is not none
  }

  // The form outlasts its button, to say so if another tab has started over.
  if desk.can_add {
    <button on.click={open()}><Icon name={icons.pencil}/>"Rename a person"</button>
  }
  if @is_open {
    <dialog.AlertDialog aria-label="Rename a person" on.close={@is_open = false}>
      <form on.submit={submit()}>
        <h2>"Rename a person"</h2>
        <label>
          "Person"
          <select value={edit @person}>
            <option value="">"Choose someone"</option>
            for each in desk.company.people { <option value={each.name}>{each.name}</option> }
          </select>
        </label>
        <label>"New name" <input autocomplete="off" value={edit @typed}/></label>
        <p class="muted">
          "To make two people one, type the other's name. Files that you add later are read as they're written."
        </p>
        if @problem is some(message) { <p class="alert danger" role="alert">{message}</p> }
        <footer>
          <button type="button" on.click={@is_open = false}>"Cancel"</button>
          <button class="primary">"Rename"</button>
        </footer>
      </form>
    </dialog.AlertDialog>
  }
}

// Returns why it was refused, if it was.
fn rename(person: Text, typed: Text) -> Text? {
  if person.is_empty() { return "Choose a person." }
  made = await with_consent(
    :rename(person),
    agreed => await changes.rename(person, typed, agreed),
  ) catch e {
    return match e {
      Obstacle(obstacle) => explain(obstacle, person)
      TwoTrucks(clash) => explain_clash(clash, person)
      NoRecords(_) => "The records that this was for are no longer open."
    }
  }

  if made is some(change) { toasts.show(sentences.rename(change)) }
  none
}

fn explain(obstacle: Obstacle, person: Str) -> Text {
  match obstacle {
    :stranger(name) => "{name} is no longer in the records."
    :empty_name => "Type the new name."
    :same_name => "{person} already has that name."
    :too_large => "That name would take the records over 2 MB."
  }
}

fn explain_clash(clash: TwoTrucks, person: Str) -> Text {
  (one, other) = (clash.one, clash.other)
  partner = other.assignment()?.person else panic("a clash is with nobody")
  when = words.moment(max(one.span.from, other.span.from))
  "{person} and {partner} can't be one person. On {when}, {person} was in truck {one.movement.truck} and {partner} was in truck {other.movement.truck}."
}
