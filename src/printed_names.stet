// The names that the diary prints, and those that it keeps for itself, which no appliance may have.
import unicode

// The totals have these lines, in this order, after the lines for runs.
pub table OwnLine | title: Str {
  still_on        | "still on"
  background      | "background"
  unexplained     | "unexplained"
  metered         | "metered"
}

const unnamed_prefix = "unnamed "

// The name for runs that have no appliance, from the position of their pattern.
pub fn unnamed(pattern: Size) -> Text { "{unnamed_prefix}{pattern + 1}" }

// Whether the totals may have a line of this name that isn't an appliance's.
pub fn is_own_name(name: Str) -> Bool {
  key = unicode.name_key(name)
  if key.strip_prefix(unnamed_prefix) is some(number) { return number.to_u64() is not none }
  OwnLine.all.any(line => line.title == key)
}

// A name as a table shows it, which is without any marks for the direction of its text.
pub fn as_printed(name: Str) -> Text { unicode.trim(unicode.format_table([[name]], [])) }
