// Reads the lines that people type.
import unicode
import ./tally { Award, Points }

pub type Command =
  | blank
  | result(List<Award>)
  | peek(Text?)  // This holds the name of whoever is peeking, if they gave it.
  | ask
  | help
  | quit

pub data Entrant { name: Text, score: Points }

// Why a line couldn't be read. The text is the part of it that's at fault.
pub type Mistake =
  | not_text
  | not_points(Text)
  | too_large
  | missing_name
  | unknown_name(Text)
  | ambiguous_name(Text)
  | unclear_comma(Text)
  | repeated_name(Text)
  | reserved_name(Text)
  | too_few_names

// The name that takes unclaimed points.
const nobody = "nobody"

// Returns the line with single spaces between its words. Control characters are refused, since
// names are printed back to the terminal.
pub fn tidy(line: [u8]) -> Text {
  text = line.utf8() else fail Mistake.not_text
  tidied = unicode.words(text).join(" ")
  if tidied.chars.any(char => char.is_unsafe_to_print()) { fail Mistake.not_text }
  tidied
}

// Reads a whole number, such as 12, +12 or 1,200.
pub fn points(text: Str) -> Points {
  groups = text.trim_prefix("+").split(',').list()
  for index, group in groups {
    if not is_digits(group) or (index > 0 and group.size != 3) { fail Mistake.not_points(text) }
  }

  Points(groups.join("").to_int() else fail Mistake.too_large)
}

// Splits a list at its commas, apart from those inside a number such as 1,200. If points need a
// colon, digits that don't follow one are part of a name, which a comma ends.
fn items(line: Str, points_need_colon: Bool) -> List<Text> {
  var found = List<Text>()
  for part in line.split(',') {
    if edit found.last() is some(before)
        and (before.has(':') or not points_need_colon)
        and continues_number(before, part) {
      before.add(",{part}")
    } else {
      found.push(part)
    }
  }

  found.map(item => Text(item.trim())).filter(item => not item.is_empty())
}

fn continues_number(before: Str, after: Str) -> Bool {
  ends_in_digit(before) and is_digits(after.trim_end())
}

fn is_digits(text: Str) -> Bool {
  not text.is_empty() and text.bytes.all(byte => byte.is_digit())
}

fn has_digit(text: [u8]) -> Bool { text.any(byte => byte.is_digit()) }

fn ends_in_digit(text: Str) -> Bool { text.bytes.last() is some(byte) and byte.is_digit() }

// Reads a list such as "Ana: 3, Ben, Table 7". A starting score needs its colon, since a name may
// end in a number.
pub fn entrants(line: Str) -> List<Entrant> {
  var found = List<Entrant>(), keys = Set<Text>()
  for item in items(line, points_need_colon: true) {
    (before, score) = item.cut(':')
    name = before.trim()
    key = unicode.name_key(name)
    if unicode.display_width(name) == 0 { fail Mistake.missing_name }
    if key == nobody or keyword(name) is not none { fail Mistake.reserved_name(name) }
    if not keys.add(key) { fail Mistake.repeated_name(name) }
    found.push(Entrant { name, score: points((score else "0").trim()) })
  }

  if found.size < 2 { fail Mistake.too_few_names }
  found
}

// Reads a tidied line that was typed while the contestants called `names` are in the oven.
pub fn command(line: Str, names: [Text]) -> Command {
  if keyword(line) is some(found) { return found }
  keys = names.map(name => unicode.name_key(name))
  awards = items(line, points_need_colon: false).map(item => award(item, keys))
  if awards.is_empty() { :blank } else { :result(awards) }
}

pub fn keyword(line: Str) -> Command? {
  (first, rest) = line.cut(' ')
  match (unicode.name_key(first)[..], rest) {
    ("peek" | "uncover", _) => :peek(rest.map(name => Text(name)))
    ("ask", none) => :ask
    ("help" | "?", none) => :help
    ("quit" | "exit", none) => :quit
    else => none
  }
}

// Reads "Ana 3" or "Ana: 3", or just "Ana" for one point. A result can't be taken back, so a name
// may be cut short only if points follow it. Otherwise a mistyped command could be a vote.
fn award(item: Str, keys: [Text]) -> Award {
  key = unicode.name_key(item)
  if keys.find(key) is some(who) { return Award { to: who, points: 1 } }
  if key == nobody { return Award { to: none, points: 1 } }

  (name, some(amount)) = (if item.has(':') { item.cut(':') } else { item.cut_last(' ') })
    else fail Mistake.unknown_name(item)
  if not has_digit(amount) { fail Mistake.unknown_name(item) }
  if comma_could_start_name(amount, keys) { fail Mistake.unclear_comma(item) }
  Award { to: recipient(name.trim(), keys), points: points(amount.trim()) }
}

// Where a contestant is called 102, "Ana 5,102" could be one award or two.
fn comma_could_start_name(amount: Str, keys: [Text]) -> Bool {
  (_, some(groups)) = amount.cut(',') else return false
  groups.split(',').any(group => keys.any(key => key == group))
}

// Returns the contestant whose name is `name` or starts with it, or none for "nobody".
fn recipient(name: Str, keys: [Text]) -> Size? {
  key = unicode.name_key(name)
  if key.is_empty() { fail Mistake.missing_name }
  if key == nobody { return none }
  if keys.find(key) is some(who) { return who }

  who = keys.find_where(full => full.starts_with(key)) else fail Mistake.unknown_name(name)
  if keys.count(full => full.starts_with(key)) > 1 { fail Mistake.ambiguous_name(name) }

  // "Table 8" is more likely a slip than eight points for Table 7, and "Year 7" isn't seven points
  // for Year 7 Blue.
  if has_digit(keys[who].bytes[key.size..]) { fail Mistake.unknown_name(name) }
  who
}
