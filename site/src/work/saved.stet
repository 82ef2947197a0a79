// All that's saved of the clerk's work. Everything else is worked out from it.
import json { Json }
import ../rules/journal { Entry }
import ../rules/limits { Limits }
import ../rules/notices { Notice }
import ../rules/spans { Span }

// A browser keeps about five megabytes for a site, and the journal needs some of that.
pub const most_bytes = 2_000_000

// An add or a rename puts one file with all the records in place of the one that was opened.
pub data Upload { name: Text, text: Text }
Upload is Json

// A file that was taken, with the times of its first and last records.
pub data Source { name: Text, period: Span? }
Source is Json

// With no upload, the page shows the sample fleet. There are no sources until a file is added.
pub data Saved {
  upload: Upload? = none,
  sources: List<Source> = [],
  entries: List<Entry> = [],
  notices: List<Notice> = [],
  limits: Limits = Limits {},
}

Saved is Json
