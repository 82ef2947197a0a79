// The page's frame. Its screens share one path, so that any host of plain files can serve it.
import icons { Icon }
import widgets/dialog
import widgets/shortcuts
import widgets/toasts
import widgets/tooltips
import ./desk
import ./views/corrections { Corrections }
import ./views/hours { Hours }
import ./views/odometers { Odometers }
import ./views/queue { Queue }
import ./views/records { Damaged, Records }
import ./views/undoing { UndoButtons }
import ./work/changes
import ./work/store
import ./work/turns

// No screen drops decisions or miles, or makes two people one, until the clerk has said yes.
claim before changes.open_file(_, agreed) { agreed.is_empty() or dialog.confirm returned true }
claim before changes.add_file(_, agreed) { agreed.is_empty() or dialog.confirm returned true }
claim before changes.rename(_, _, agreed) { agreed.is_empty() or dialog.confirm returned true }
claim before changes.start_over() { dialog.confirm returned true }

// Nothing is saved until this tab has waited to hear of the others' saves.
claim before store.set_version(_) { turns.wait_for_others returned _ }

table Screen  | label: Str {
  queue       | "Queue"
  corrections | "Corrections"
  hours       | "Hours"
  odometers   | "Odometers"
  records     | "Records"
}

view Page(screen: Screen = :queue, gap: Int? = none) at "/" {
  var listener = shortcuts.Listener()

  <title>"{screen.label} · Who Drove These Miles"</title>
  <div
    class="shell"
    on.keydown={if @listener.press(event, undoing.commands) is some(way) { undoing.travel(way) }}
  >
    <header>
      <a class="brand" href="/"><Icon name={icons.truck}/>"Who Drove These Miles"</a>
      <nav>
        for each in Screen.all { <NavLink screen={each} is_current={each == screen}/> }
      </nav>
      <UndoButtons/>
    </header>
    match screen {
      :records => <Records/>
      _ if desk.is_damaged => <Damaged/>
      :queue => <Queue asked_for={gap}/>
      :corrections => <Corrections/>
      :hours => <Hours/>
      :odometers => <Odometers/>
    }
    <dialog.ConfirmDialog/>
    <toasts.ToastList/>
    <tooltips.Tooltips/>
  </div>
}

view NavLink(screen: Screen, is_current: Bool) {
  live waiting = match screen {
    :queue => desk.gaps.count(gap => gap.is_unexplained())
    :corrections => desk.gaps.count(gap => gap.status is :proposed(_) | :asked(_))
    else => 0
  }

  <a href="/?screen={screen.name}" aria-current={if is_current { "page" }}>
    match screen {
      :queue => <Icon name={icons.inbox}/>
      :corrections => <Icon name={icons.clipboard_check}/>
      :hours => <Icon name={icons.bed}/>
      :odometers => <Icon name={icons.gauge}/>
      :records => <Icon name={icons.folder_open}/>
    }
    {screen.label}
    if @waiting > 0 { <span class="badge">"{@waiting}"</span> }
  </a>
}
