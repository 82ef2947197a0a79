// All that has been done about a gap, oldest first.
import locale
import ../desk
import ../rules/legs { Leg }
import ../sentences

pub view Story(gap: Leg) {
  live entries = desk.entries_for(gap)

  if not @entries.is_empty() {
    <section class="card story">
      <h2>"What's been done"</h2>
      <ol>
        for place, entry in @entries key place {
          <li>
            <span>{sentences.step(entry.step)}</span>
            <small class="muted">{locale.date_time(entry.at)}</small>
          </li>
        }
      </ol>
    </section>
  }
}
