// Undo and redo, by button or by key.
import icons { Icon }
import widgets/shortcuts { Command }
import widgets/toasts
import ../sentences
import ../work/store { Edit }

pub type Way = back | forward

pub const commands: List<Command<Way>> = [
  Command { id: Way.back, label: "Undo", keys: "mod+z" },
  Command { id: Way.forward, label: "Redo", keys: "mod+shift+z" },
]

pub action travel(way: Way) {
  queue if running

  (was_offered, done) = match way {
    :back => (store.can_undo, "Undone")
    :forward => (store.can_redo, "Redone")
  }

  made = if way == :back { await store.undo_last() } else { await store.redo_last() }
  if made is some(change) {
    toasts.show("{done}: {describe(change)}")
  } else if was_offered {
    toasts.show("Nothing was {done.lower_ascii()}, since another tab has just saved.", kind: :error)
  }
}

fn describe(change: Edit) -> Text {
  match change {
    :step(step) => sentences.step(step)
    :limits => "Changed a limit."
    :opening | :starting_over => "Replaced the records."
    :addition(name) => "Added {name}."
    :rename(it) => sentences.rename(it)
    :dismissal => "Took a line off “Look again”."
  }
}

pub view UndoButtons() {
  <div class="row undo">
    <button
      class="ghost icon"
      aria-label="Undo"
      data-tip="Undo"
      disabled={not store.can_undo}
      on.click={travel(:back)}
    >
      <Icon name={icons.undo_2}/>
    </button>
    <button
      class="ghost icon"
      aria-label="Redo"
      data-tip="Redo"
      disabled={not store.can_redo}
      on.click={travel(:forward)}
    >
      <Icon name={icons.redo_2}/>
    </button>
  </div>
}
