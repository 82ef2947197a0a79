// The screen on which records come in, and the account of them goes out.
import browser
import icons { Icon }
import uploads
import widgets/dialog
import widgets/toasts
import ../desk
import ../report
import ../rules/rows { BadRecord }
import ../rules/spans { Span }
import ../words
import ../work/changes { NoRecords, TooLarge }
import ../work/saved { Upload, most_bytes }
import ./asking { with_consent }
import ./file_guide { FileGuide }
import ./look_again { LookAgain }
import ./rename { RenameButton }

const damage = "The work that was saved in this browser couldn't be read."
const make_room = "Download the report, and open a file that starts later."

type Purpose = open | add

pub view Records() {
  var problem: Text? = none

  action use(files: List<File>, purpose: Purpose) {
    skip if running

    @problem = await load(files, purpose)
  }

  <main class="flow">
    <header>
      <hgroup>
        <h1>"Records"</h1>
        <p>"Your records and decisions stay in this browser."</p>
      </hgroup>
    </header>
    <div class="columns">
      if desk.is_damaged { <DamagedFile/> } else { <CurrentFile on.add={use(value, :add)}/> }
      <uploads.DropZone class="empty" on.files={use(value, :open)}>
        <p>
          "Drop a CSV file here to replace the records. Decisions are kept for the gaps that it still has."
        </p>
        <uploads.FileButton
          class={if desk.can_add { "" } else { "primary" }}
          accept=".csv,text/csv"
          multiple={false}
          on.files={use(value, :open)}
        >
          <Icon name={icons.upload}/>
          "Open a file"
        </uploads.FileButton>
      </uploads.DropZone>
    </div>
    if @problem is some(message) { <p class="alert danger" role="alert">{message}</p> }
    <LookAgain/>
    if desk.can_add { <Sources/> }
    <FileGuide/>
  </main>
}

// Returns what was wrong, if the file couldn't be used.
fn load(files: List<File>, purpose: Purpose) -> Text? {
  [file] = files else return "Open one file at a time."
  name = Files.name(file)
  if Files.size(file) > most_bytes {
    return match purpose {
      :open => "{name} is over 2 MB. Split it into shorter periods."
      :add => "{name} wasn't added. It's over 2 MB. {make_room}"
    }
  }

  text = await Files.read_text(file) else return "{name} isn't UTF-8 text. Save it as CSV UTF-8."
  match purpose {
    :open => await open_records(Upload { name, text })
    :add => await add_records(Upload { name, text })
  }
}

fn open_records(file: Upload) -> Text? {
  opened = await with_consent(
    :open(file.name),
    agreed => await changes.open_file(file, agreed),
  ) catch bad {
    return "{file.name} wasn't opened. {mistake(bad)}"
  }

  if opened is not none {
    toasts.show("Opened {file.name}, which has {desk.gaps.size.with_noun("gap", "gaps")}.")
  }

  none
}

fn add_records(file: Upload) -> Text? {
  added = await with_consent(
    :add(file.name),
    agreed => await changes.add_file(file, agreed),
  ) catch e {
    reason = match e {
      BadRecord(bad) => mistake(bad)
      TooLarge(_) => "It would take the records over 2 MB. {make_room}"
      NoRecords(_) => "The records that it was for are no longer open."
    }

    return "{file.name} wasn't added. {reason}"
  }

  match added {
    some(:added(count, repeats)) => toasts.show(
      "Added {count.with_noun("record", "records")}, and skipped {repeats.with_noun("repeat", "repeats")}."
    )
    some(:nothing_new) => toasts.show("Nothing new in {file.name}.")
    none => {}
  }

  none
}

fn mistake(bad: BadRecord) -> Text { "Line {bad.line}: {bad.message}." }

action start_over() {
  skip if running

  is_sure = await dialog.confirm(
    "Start over with the sample?",
    detail: "This clears the records and every decision. The company's limits are kept.",
    accept: "Clear them",
    is_destructive: true,
  )

  if is_sure { await changes.start_over() }
}

fn download(name: Str, text: Str) { Files.download(File([text], name)) }

view CurrentFile(on.add: List<File>) {
  live company = desk.company
  live name = desk.upload?.name else "sample.csv"

  <div class="card stack current">
    <h2>
      if desk.sources.size > 1 { "Records from {desk.sources.size} files" } else { {@name} }
    </h2>
    if desk.period is some(period) {
      <p>
        "{@company.ledger.odometers.size.with_noun("truck", "trucks")} and "
        "{@company.people.size.with_noun("person", "people")}, {words.period(period)}."
      </p>
    }
    <div class="row">
      if desk.can_add {
        <uploads.FileButton
          class="primary"
          accept=".csv,text/csv"
          multiple={false}
          on.files={on.add(value)}
        >
          <Icon name={icons.plus}/>
          "Add a file"
        </uploads.FileButton>
      }
      <RenameButton/>
      <button
        on.click={download("every-mile.csv", report.every_mile(@company.ledger, desk.entries))}
      >
        <Icon name={icons.download}/>
        "Download the report"
      </button>
      <button on.click={download(@name, desk.upload?.text else desk.sample)}>
        "Download the records"
      </button>
      <button class="ghost" on.click={start_over()}>"Start over"</button>
    </div>
    <small class="muted">
      "The report lists every mile, who answers for it, and what was done."
    </small>
  </div>
}

fn times_of(period: Span) -> Text {
  if period.minutes() == 0 { words.moment(period.from) } else { words.period(period) }
}

view Sources() {
  <section class="sources">
    <h2>"The files"</h2>
    <ol class="list">
      for place, source in desk.sources key place {
        <li>
          <div>
            {source.name}
            if source.period is some(period) { <small>{times_of(period)}</small> }
          </div>
        </li>
      }
    </ol>
  </section>
}

view DamagedFile() {
  <div class="card stack current">
    <p class="alert danger">{damage}</p>
    <div class="row">
      if desk.upload is some(file) {
        <button on.click={download(file.name, file.text)}>"Download the records"</button>
      }
      <button class="ghost" on.click={start_over()}>"Start over"</button>
    </div>
  </div>
}

// This stands in for the other screens.
pub view Damaged() {
  <main class="flow">
    <p class="alert danger">{damage}</p>
    <p><a class="button" href="/?screen=records">"Open a file, or start over"</a></p>
  </main>
}
