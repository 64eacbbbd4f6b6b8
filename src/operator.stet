// Who is on duty. An operator is known only by the name that they type.
import unicode

// Returns the name without stray spaces, or none if nothing else was typed.
pub fn tidy_name(typed: Str) -> Text? {
  words = unicode.words(typed)
  if words.is_empty() { none } else { words.join(" ") }
}

pub fn is_same(one: Str, other: Str) -> Bool { unicode.name_key(one) == unicode.name_key(other) }

// Counts each operator under the first spelling of their name. The most come first, and ties are
// alphabetical, with an accented letter among the plain ones.
pub fn tally(names: [Text]) -> List<(Text, Int)> {
  var counts = Map<Text, (Text, Int)>()
  for name in names {
    counts.get_or_insert(unicode.name_key(name), (name, 0)).1 += 1
  }

  counts.values().sorted_by(((name, count)) => (-count, alphabetical_key(name)))
}

fn alphabetical_key(name: Str) -> List<Char> {
  unicode.nfd(unicode.name_key(name)).char_list().filter(char => unicode.char_width(char) > 0)
}

expect tally(["Zoe", "Eva", "Émile", "bob", "Cy", "ZOE"])
  == [("Zoe", 2), ("bob", 1), ("Cy", 1), ("Émile", 1), ("Eva", 1)]

expect tidy_name("  Ann   Berg ") == "Ann Berg"
expect tidy_name("  ") is none
expect is_same("Åse Berg", "åse berg") and not is_same("Ann", "Anne")
