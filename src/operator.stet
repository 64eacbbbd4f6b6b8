// Who is on duty. An operator is known only by the name that they type.
import unicode

// Returns the name without stray spaces, or none if nothing else was typed.
pub fn tidy_name(typed: Str) -> Text? {
  words = unicode.words(typed)
  if words.is_empty() { none } else { words.join(" ") }
}

pub fn is_same(one: Str, other: Str) -> Bool { unicode.name_key(one) == unicode.name_key(other) }

expect tidy_name("  Ann   Berg ") == "Ann Berg"
expect tidy_name("  ") is none
expect is_same("Åse Berg", "åse berg") and not is_same("Ann", "Anne")
