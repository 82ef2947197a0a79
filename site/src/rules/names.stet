// When two spellings are one person's name, or one truck's.
import unicode

// Two names have one key just if they differ only in upper and lower case, and in spacing.
pub fn key(name: Str) -> Text { unicode.name_key(single_spaced(name)) }

pub table Difference | label: Str {
  case               | "upper and lower case"
  spacing            | "spacing"
  both               | "spacing and in upper and lower case"
}

// How two spellings with one key differ.
pub fn difference(one: Str, other: Str) -> Difference {
  if single_spaced(one) == single_spaced(other) { return :spacing }

  // The quotes keep any spaces at the ends from being trimmed.
  if unicode.name_key("'{one}'") == unicode.name_key("'{other}'") { :case } else { :both }
}

fn single_spaced(name: Str) -> Text {
  unicode
    .split_where(unicode.trim(name), c => c.is_space())
    .filter(it => not it.is_empty())
    .join(" ")
}

test "any run of white space is one space, and nothing else is" {
  for space in ["  ", "\u{a0}", "\t", "\r\n", " \u{2009}\u{3000}", "\u{202f}", "\u{85}"] {
    expect key("{space}ANN{space}Lee{space}") == key("Ann Lee")
  }

  for other in [
    "AnnLee",
    "An nLee",
    "Ann-Lee",
    "Ann\u{200b}Lee",
    "Ann\u{feff}Lee",
    "\u{410}nn Lee",
  ] {
    expect key(other) != key("Ann Lee")
  }
}

test difference {
  "Ann  Lee", "ANN  LEE"    => :case
  "Ann Lee", "Ann\u{a0}Lee" => :spacing
  "Ann", "Ann\u{a0}"        => :spacing
  "Ann", "ANN\u{a0}"        => :both
  "Ann Lee", "ann  lee"     => :both
}
