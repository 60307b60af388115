// The list of keys, and which of them are shown when they don't all fit.

// A key's name, and what it does.
pub type Entry = (Text, Text)

pub const weather_keys: List<Entry> = [("↑↓", "humidity"), ("←→", "warmth")]

pub const other_keys: List<Entry> = [
  ("space", "pause"),
  ("v", "vapor"),
  ("f", "fast"),
  ("s", "save"),
  ("n", "new"),
  ("a", "album"),
  ("l", "loop"),
]

pub const album_keys: List<Entry> = [("←→", "browse"), ("enter", "open"), ("a", "back")]

const more: Entry = ("?", "more")
const quit: Entry = ("q", "quit")

// These keys and then q, if they all fit. Otherwise they're split into pages that each end with ?
// and q, and this is the one that comes up after so many turns.
pub fn page(keys: List<Entry>, turns: Size, fits: fn([Entry]) -> Bool) -> List<Entry> {
  if fits(keys + [quit]) { return keys + [quit] }

  var pages = List<List<Entry>>()
  for key in keys {
    if edit pages.last() is some(last) and fits(last + [key, more, quit]) {
      last.push(key)
    } else {
      pages.push([key])
    }
  }

  pages[turns % pages.size] + [more, quit]
}
