// The corrections whose verdict was changed by a file that was added, or by a rename.
import ../desk
import ../rules/legs { Leg }
import ../rules/notices { Notice }
import ../words
import ../work/changes

// `number` is the gap's in the queue.
data Line { key number: Int, gap: Leg, notice: Notice }

fn lines_for(gaps: [Leg]) -> List<Line> {
  var found = List<Line>()
  for index, gap in gaps {
    if desk.notice_for(gap) is some(notice) { found.push(Line { number: index + 1, gap, notice }) }
  }

  found
}

pub view LookAgain() {
  live lines = lines_for(desk.gaps)

  if not @lines.is_empty() {
    <section class="look-again">
      <hgroup>
        <h2>"Look again"</h2>
        <p>"These verdicts changed with the records. The decisions still stand."</p>
      </hgroup>
      <ol class="list">
        for line in @lines {
          notice = line.notice
          <li>
            <a id="line-{line.number}" href="/?gap={line.number}">
              "{words.gap(line.gap)}: {notice.person}, from {notice.was.label()} to {notice.now.label()}"
            </a>
            <button aria-describedby="line-{line.number}" on.click={await changes.dismiss(notice)}>
              "Done"
            </button>
          </li>
        }
      </ol>
    </section>
  }
}
