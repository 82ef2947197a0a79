// The page's frame. Its screens share one path, so that any host of plain files can serve it.
import icons { Icon }
import widgets/toasts
import widgets/tooltips
import ./desk
import ./views/odometers { Odometers }
import ./views/queue { Queue }

table Screen | label: Str {
  queue      | "Queue"
  odometers  | "Odometers"
}

view Page(screen: Screen = :queue, gap: Int? = none) at "/" {
  <title>"{screen.label} · Who Drove These Miles"</title>
  <div class="shell">
    <header>
      <a class="brand" href="/"><Icon name={icons.truck}/>"Who Drove These Miles"</a>
      <nav>
        for each in Screen.all {
          <a href="/?screen={each.name}" aria-current={if each == screen { "page" }}>
            {each.label}
          </a>
        }
      </nav>
      <UndoButtons/>
    </header>
    match screen {
      :queue => <Queue asked_for={gap}/>
      :odometers => <Odometers/>
    }
    <toasts.ToastList/>
    <tooltips.Tooltips/>
  </div>
}

view UndoButtons() {
  <div class="row undo">
    <button
      class="ghost icon"
      aria-label="Undo"
      data-tip="Undo"
      disabled={not desk.can_undo}
      on.click={desk.undo_last()}
    >
      <Icon name={icons.undo_2}/>
    </button>
    <button
      class="ghost icon"
      aria-label="Redo"
      data-tip="Redo"
      disabled={not desk.can_redo}
      on.click={desk.redo_last()}
    >
      <Icon name={icons.redo_2}/>
    </button>
  </div>
}
