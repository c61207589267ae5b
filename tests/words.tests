// An algebra in which nothing commutes and nothing is forgotten, so that any slip in order shows.
// A summary is a list of words, and an update adds a suffix to each of them.
import segment_tree { Algebra }

pub type Words = List<Text>

fn joined(left: Words, right: Words) -> Words { left + right }
fn both(earlier: Text, later: Text) -> Text { earlier + later }
fn suffixed(suffix: Text, words: Words) -> Words { words.map(word => word + suffix) }

pub fn algebra() -> Algebra<Words, Text> {
  Algebra { identity: [], combine: joined, compose: both, apply: suffixed }
}

// The words "0", "1" and so on.
pub fn numbered(size: Size) -> List<Text> { List.filled_by(size, index => "{index}") }

pub fn items(words: [Text]) -> List<Words> { words.map(word => [word]) }
