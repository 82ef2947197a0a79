// How to write a file of records.
import ../rules/records

const example = """
  record,name,truck,start,end,place,end_place,odometer,end_odometer,latitude,longitude
  yard,Main Yard,,,,,,,,40.23,-77.12
  place,Mill,,,,,,,,40.49,-78.40
  driver,Ann Lee,,,,,,,,,
  move,Ann Lee,12,2027-01-05 06:00,2027-01-05 07:40,Main Yard,Mill,5000.0,5084.4,,
  duty,Ann Lee,,2027-01-05 07:40,2027-01-05 08:30,Mill,,,,,
  move,,12,2027-01-05 08:40,2027-01-05 10:20,Mill,Main Yard,5084.4,5168.8,,
  seen,Ann Lee,,2027-01-05 10:25,,Main Yard,,,,,
  """

pub view FileGuide() {
  <section>
    <h2>"What goes in the file"</h2>
    <p>
      "Each row is one record, in any order. Write times as 2027-01-05 14:30, all on one clock, such as the home terminal's standard time."
    </p>
    <p>
      "A file that you add needn't list people and places again, and rows that are already on record are skipped."
    </p>
    <dl class="kinds">
      <dt><code>"yard"</code> " " <code>"place"</code></dt>
      <dd>"A name, with its latitude and longitude."</dd>
      <dt><code>"driver"</code> " " <code>"mechanic"</code></dt>
      <dd>"A person's name."</dd>
      <dt><code>"move"</code></dt>
      <dd>
        "A truck's times, places and odometer readings. Leave the name empty if nobody was signed in."
      </dd>
      <dt><code>"duty"</code></dt>
      <dd>
        "Work other than driving, at one place: an inspection, loading or a shift in the shop."
      </dd>
      <dt><code>"seen"</code></dt>
      <dd>"A gate badge or a fuel card. It says where someone was, and isn't counted as work."</dd>
    </dl>
    <pre tabindex="0">{example}</pre>
  </section>
}

test "the example is a file that can be opened" {
  expect records.read(example).ledger.legs.count(leg => leg.is_gap()) == 1
}
