// Steps that the page's tests share.
import test_tabs { BrowserTab, css, open_tab }
import ../rules/helpers { mill_file }

pub fn open_gap(number: Int) -> BrowserTab { open_tab("/?gap={number}") }

pub fn candidates(tab: BrowserTab) -> List<Text> { tab.texts(css(".candidate .who strong")) }

pub fn scores(tab: BrowserTab) -> List<Text> {
  tab.texts(css(".candidate .who strong, .points b")).chunks(2).map(pair => pair.join(" "))
}

pub fn verdicts(tab: BrowserTab) -> List<Text> { tab.texts(css(".verdict")) }

pub fn standings(tab: BrowserTab) -> List<Text> { tab.texts(css(".standing")) }

pub fn status(tab: BrowserTab) -> Text { tab.texts(css(".decision p")).join("") }

pub fn progress(tab: BrowserTab) -> Text { tab.texts(css(".progress > p"))[0] }

pub fn go_to(tab: BrowserTab, screen: Str) { tab.click(css("nav a[href$={screen}]")) }

pub fn open_file(tab: BrowserTab, name: Str, text: Str) {
  go_to(tab, "records")
  tab.add_file(name, "text/csv", text.bytes)
  tab.drop_files(css(".drop-zone"), [name])
}

// A tab on the first gap of a file with these rows. The default browser is that of `open_tab`.
pub fn open_rows(rows: [Text], browser: Str = "tab") -> BrowserTab {
  tab = open_tab("/", browser: browser)
  open_file(tab, "week.csv", mill_file(rows))
  tab.visit("/?gap=1")
  tab
}
