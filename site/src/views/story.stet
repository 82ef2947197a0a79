// All that has been done about a gap, oldest first, below any saved steps that no longer count.
import locale
import ../desk
import ../rules/legs { Leg }
import ../sentences

pub view Story(gap: Leg) {
  live entries = desk.entries_for(gap)
  live misfits = desk.misfits_for(gap)

  if not @entries.is_empty() or not @misfits.is_empty() {
    <section class="card story">
      <h2>"What's been done"</h2>
      <ol>
        for place, entry in @misfits key place {
          <Line text="No longer fits the records: {sentences.step(entry.step)}" at={entry.at}/>
        }
        for place, entry in @entries key place {
          <Line text={sentences.step(entry.step)} at={entry.at}/>
        }
      </ol>
    </section>
  }
}

view Line(text: Str, at: Moment) {
  <li>
    <span>{text}</span>
    <small class="muted">{locale.date_time(at)}</small>
  </li>
}
