import test_tabs { BrowserTab, css, open_tab }

with test_tabs

fn dials(tab: BrowserTab) -> List<Text> {
  tab.texts(css(".dial")).map(text => text.replace(" ", ""))
}

test "the sample's miles add up for the fleet and for each truck" {
  tab = open_tab("/?screen=odometers")
  expect dials(tab) == ["37283Assigned", "01366Unexplained", "38649Ontheodometers"]
  expect tab.texts(css(".trucks tbody tr")) == [
    "207 411,820.4 412,448.6 628.2 570.5 57.7",
    "214 286,441.9 287,442.6 1,000.7 968.2 32.5",
    "221 193,057.7 193,937.4 879.7 869.6 10.1",
    "230 88,731.2 89,486.0 754.8 740.2 14.6",
    "236 340,226.8 340,828.3 601.5 579.8 21.7",
  ]
}

test "the bar divides in proportion to the miles" {
  tab = open_tab("/?screen=odometers")
  expect tab.attribute(css(".card .mile-bar [data-share=signed_in]"), "style")
    == "flex-grow: 37283;"
  expect tab.attribute(css(".card .mile-bar [data-share=unexplained]"), "style")
    == "flex-grow: 1366;"
}
