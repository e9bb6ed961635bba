// Reads the lines that people type.
import unicode
import ./quiz { Positive, Stretch }
import ./tally { Award, Points }

pub type Command =
  | blank
  | result(List<Award>)
  | peek(Text?)  // This holds the name of whoever is peeking, if they gave it.
  | undo
  | ask
  | help
  | quit

pub data Entrant { name: Text, score: Points }

// Why a line couldn't be read. The text is the part of it that's at fault.
pub type Mistake =
  | not_text
  | not_points(Text)
  | too_large
  | not_rounds
  | bare_name(Text)
  | missing_name
  | unknown_name(Text)
  | ambiguous_name(Text)
  | unclear_comma(Text)
  | crowded_peek
  | unclear_peek(Text)
  | crowded_undo
  | repeated_name(Text)
  | reserved_name(Text)
  | too_few_names

// The name that takes unclaimed points.
const nobody = "nobody"

// Returns the line with single spaces between its words. Control characters are refused, since
// names are printed back to the terminal.
pub fn tidy(line: [u8]) -> Text {
  text = line.utf8() else fail Mistake.not_text
  tidied = unicode.words(text).join(" ")
  if tidied.chars.any(char => char.is_unsafe_to_print()) { fail Mistake.not_text }
  tidied
}

// Unicode's own list leaves out the blank Braille cell and the marks around an annotation.
fn shows_nothing(char: Char) -> Bool {
  unicode.is_default_ignorable(char) or char is '\u{2800}' | '\u{fff9}'..='\u{fffb}'
}

fn has_hidden(text: Str) -> Bool {
  not text.is_ascii() and text.chars.any(char => shows_nothing(char))
}

// Returns tidied text without the characters that show nothing. This is only for reading it. A name
// is printed as it was typed, since such a character may join an emoji or shape a letter.
fn visible(text: Str) -> Text {
  if not has_hidden(text) { return text }
  unicode.words(unicode.split_where(text, shows_nothing).join("")).join(" ")
}

// Two names or words are the same if they have the same key.
pub fn key_of(name: Str) -> Text {
  // Every name is keyed for each result, so the usual one isn't copied first.
  if has_hidden(name) { unicode.name_key(visible(name)) } else { unicode.name_key(name) }
}

// Reads a whole number, such as 12, +12 or 1,200.
pub fn points(text: Str) -> Points {
  claim if succeeds { is_number(text, result) }

  unsigned = text.trim_prefix("+")
  groups = unsigned.split(',').list()
  if not groups.all(group => is_digits(group)) { fail Mistake.not_points(text) }

  proof digits_of_groups(unsigned.bytes.parts(','))
  number = groups.join("").to_int() else fail Mistake.too_large
  if groups.size > 1 and unsigned != number.with_commas() { fail Mistake.not_points(text) }
  Points(number)
}

proof fn digits_of_groups(groups: [[u8]]) {
  require every group in groups {
    every byte in group { byte.is_digit() }
  }

  claim groups.join(",").filter(byte => byte.is_digit()) == groups.join("")
  claim every byte in groups.join(",") { byte.is_digit() or byte == ',' }
}

// Returns true if the line is meant as a list of rounds, and not as the points in a pot.
pub fn mentions_rounds(line: [u8]) -> Bool { line.lower_ascii().contains("round") }

// Reads a tidied list such as "3 rounds of 10, 1 round of 20".
pub fn rounds(line: Str) -> List<Stretch> {
  // Numbers may have commas too, so this splits at the words. That leaves "3", "10, 1" and "20".
  text = line.lower_ascii().replace(" rounds of ", " round of ")
  parts = text.split_text(" round of ").list()
  if parts.size < 2 { fail Mistake.not_rounds }

  var schedule = List<Stretch>(), count = positive(parts[0])
  for part in parts[1..parts.size - 1] {
    (limit, some(next)) = (if part.count(",") == 1 { part.cut(',') } else { part.cut_text(", ") })
      else fail Mistake.not_rounds
    schedule.push(Stretch { rounds: count, limit: positive(limit) })
    count = positive(next)
  }

  schedule + [Stretch { rounds: count, limit: positive(parts[parts.size - 1]) }]
}

fn positive(text: Str) -> Positive {
  claim if succeeds { is_number(text.trim(), result) }

  number = points(text.trim()) catch Mistake.not_points(_) { fail Mistake.not_rounds }
  Positive.of(number) else fail Mistake.not_rounds
}

// Returns the items of a list, without any that are blank.
fn items(line: Str, points_need_colon: Bool) -> List<Text> {
  pieces(line, points_need_colon).map(item => Text(item.trim())).filter(item => not item.is_empty())
}

// Splits a list at its commas, apart from those inside a number such as 1,200. If points need a
// colon, digits that don't follow one are part of a name, which a comma ends.
fn pieces(line: Str, points_need_colon: Bool) -> List<Text> {
  // Nothing is lost, added or moved.
  claim result.join(",") == line

  proof parts_rejoin(line, line.bytes.parts(','), ",")
  parts = line.split(',').list()
  var found = List<Text>()
  for at, part in parts {
    invariant found.join(",") == parts[..at].join(",") and found.is_empty() == (at == 0)

    if edit found.last() is some(before)
        and (before.has(':') or not points_need_colon)
        and continues_number(before, part) {
      before.add(",{part}")
    } else {
      found.push(part)
    }
  }

  found
}

fn continues_number(before: Str, after: Str) -> Bool {
  ends_in_digit(before) and is_digits(after.trim_end())
}

fn is_digits(text: Str) -> Bool {
  not text.is_empty() and text.bytes.all(byte => byte.is_digit())
}

fn is_numeral(char: Char) -> Bool {
  unicode.category(char) is :decimal_number | :letter_number | :other_number
}

fn has_numeral(text: Str) -> Bool { text.chars.any(char => is_numeral(char)) }

// This includes numbers that aren't points, such as -3, 2.5 and those of other scripts.
fn looks_like_number(text: Str) -> Bool {
  unsigned = text.trim_prefix("+").trim_prefix("-")
  has_numeral(unsigned) and unsigned.chars.all(char => is_numeral(char) or char == '.')
}

fn ends_in_digit(text: Str) -> Bool { text.bytes.last() is some(byte) and byte.is_digit() }

pub spec fn can_be_told_apart(entrants: [Entrant]) -> Bool {
  every later, entrant in entrants {
    key = key_of(entrant.name)
    not key.starts_with(nobody)
      and every earlier in 0..later { key_of(entrants[earlier].name) != key }
  }
}

// Reads a list such as "Ana: 3, Ben, Table 7". A starting score needs its colon, since a name may
// end in a number.
pub fn entrants(line: Str) -> List<Entrant> {
  // No name could be taken for another, or be cut short to nobody.
  claim if succeeds { result.size >= 2 and can_be_told_apart(result) }

  var found = List<Entrant>(), keys = Set<Text>()
  for item in items(line, points_need_colon: true) {
    invariant every entrant in found { keys.has(key_of(entrant.name)) }

    (before, score) = item.cut(':')
    name = before.trim()
    key = key_of(name)
    if unicode.display_width(key) == 0 { fail Mistake.missing_name }
    if key.starts_with(nobody) or keyword(name) is not none { fail Mistake.reserved_name(name) }
    if not keys.add(key) { fail Mistake.repeated_name(name) }
    found.push(Entrant { name, score: points((score else "0").trim()) })
  }

  if found.size < 2 { fail Mistake.too_few_names }
  found
}

pub spec fn is_reading(line: Str, names: [Text], awards: [Award]) -> Bool {
  parts = parts_of(line)
  awards.size == parts.size
    and every index, award in awards { says(parts[index], keys_of(names), award) }
}

fn keys_of(names: [Text]) -> List<Text> {
  claim result.size == names.size
  claim every who, name in names { result[who] == key_of(name) }

  names.map(name => key_of(name))
}

// Reads a tidied line that was typed while the contestants called `names` are in the oven.
pub fn command(line: Str, names: [Text], is_quiz: Bool) -> Command {
  // Each part of the line gives just the points that it says, to the one that it names.
  claim if succeeds and result is :result(awards) { is_reading(line, names, awards) }

  // In a quiz, a name alone never uses up someone's sheet.
  claim if is_quiz and succeeds and result is :result(_) {
    every part in parts_of(line) { not keys_of(names).has(key_of(part)) }
  }

  // No result is passed over. A line that has a list or a score in it is counted or refused.
  claim if succeeds and (line.has(',') or line.has(':')) {
    result is :result(_) or parts_of(line).is_empty()
  }

  // The word alone takes a result back, and no other line does.
  claim if key_of(line) == "undo" and not line.has(',') and not line.has(':') {
    succeeds and result is :undo
  }

  claim if succeeds and result is :undo { key_of(line) == "undo" }

  match keyword(line) {
    none => read_result(line, names, is_quiz)
    some(:undo(is_alone)) if not is_alone => fail Mistake.crowded_undo
    some(_) if line.has(',') or line.has(':') => fail Mistake.crowded_peek
    some(:peek) => :peek(peeker(line))
    some(:undo(_)) => :undo
    some(:ask) => :ask
    some(:help) => :help
    some(:quit) => :quit
  }
}

// The word that makes a line a command. No name may have one.
type Keyword = peek | undo(is_alone: Bool) | ask | help | quit

const word_ends = ascii_set(" ,:")

fn keyword(line: Str) -> Keyword? {
  // Nothing after the first comma can matter, and a list of results may be long.
  key = key_of(if line.find(',') is some(comma) { line[..comma + 1] } else { line })

  // A comma or a colon ends this word too, or "undo: 2" could be points for someone called Undone.
  if key.strip_prefix("undo") is some(rest) and (rest.is_empty() or word_ends.has(rest[0])) {
    return :undo(rest.is_empty())
  }

  match key.cut(' ') {
    ("peek" | "uncover", _) => :peek
    ("ask", none) => :ask
    ("help" | "?", none) => :help
    ("quit" | "exit", none) => :quit
    else => none
  }
}

// Returns the name that follows a peek's first word, as it was typed.
fn peeker(line: Str) -> Text? {
  (_, peek) = unicode.split_prefix_where(line, char => char == ' ' or shows_nothing(char))
  name = try peek.cut(' ').1
  shown = visible(name)

  // "Peek 7" could be seven points for the Peeky Blinders.
  if looks_like_number(shown) { fail Mistake.unclear_peek(visible(line)) }
  if shown.is_empty() { none } else { name }
}

// A word that may be said in place of an opening answer.
pub type Aside = demo | help | quit

// The opening answers are taken as they were typed, so a hidden character spoils such a word.
pub fn aside(line: Str) -> Aside? {
  if has_hidden(line) { return none }
  match keyword(line) {
    some(:help) => :help
    some(:quit) => :quit
    else => if key_of(line) == "demo" { :demo } else { none }
  }
}

// Returns the parts of a result as they look, such as "Ana 3" and "Ben 1".
fn parts_of(line: Str) -> List<Text> { items(visible(line), points_need_colon: false) }

fn read_result(line: Str, names: [Text], is_quiz: Bool) -> Command {
  keys = keys_of(names)
  awards = parts_of(line).map(part => award(part, keys, is_quiz))
  if awards.is_empty() { :blank } else { :result(awards) }
}

// An item that's just a whole name is one point, even if that name ends in a number. Any other is a
// name, a colon or a space, and the points.
pub spec fn says(item: Str, keys: [Text], award: Award) -> Bool {
  key = key_of(item)
  if keys.has(key) or key == nobody {
    award.points == 1 and is_whole_name(key, keys, award.to)
  } else {
    any at in 0..item.size {
      item[at] is ':' | ' '
        and refers_to(key_of(item[..at].trim()), keys, award.to)
        and is_number(item[at + 1..].trim(), award.points)
    }
  }
}

// The text has the number's digits, and at most some commas and a leading plus besides.
pub spec fn is_number(text: [u8], number: Int) -> Bool {
  parsed_int(text.filter(byte => byte.is_digit())) == number
    and every at, byte in text { byte.is_digit() or byte == ',' or (at == 0 and byte == '+') }
}

// Reads "Ana 3" or "Ana: 3", or outside a quiz just "Ana" for one point. A name may be cut short
// only if points follow it. Otherwise a mistyped command could be a vote.
fn award(item: Str, keys: [Text], is_quiz: Bool) -> Award {
  claim if succeeds { says(item, keys, result) }
  claim if is_quiz and keys.has(key_of(item)) { fails }

  key = key_of(item)
  if is_quiz and keys.has(key) { fail Mistake.bare_name(item) }
  if keys.find(key) is some(who) { return Award { to: who, points: 1 } }
  if key == nobody { return Award { to: none, points: 1 } }

  (name, some(amount)) = (if item.has(':') { item.cut(':') } else { item.cut_last(' ') })
    else fail Mistake.unknown_name(item)
  if not has_numeral(amount) { fail Mistake.unknown_name(item) }
  if comma_could_start_name(amount, keys) { fail Mistake.unclear_comma(item) }
  Award { to: recipient(name.trim(), keys), points: points(amount.trim()) }
}

// Where a contestant is called 102, "Ana 5,102" could be one award or two.
fn comma_could_start_name(amount: Str, keys: [Text]) -> Bool {
  (_, some(groups)) = amount.cut(',') else return false
  groups.split(',').any(group => keys.any(key => key == group))
}

pub spec fn refers_to(key: [u8], keys: [Text], to: Size?) -> Bool {
  is_whole_name(key, keys, to) or (to is some(who) and is_short_for(key, keys, who))
}

pub spec fn is_whole_name(key: [u8], keys: [Text], to: Size?) -> Bool {
  if to is some(who) { who < keys.size and keys[who] == key } else { key == nobody }
}

// `key` starts that contestant's name and no other, and leaves off no numeral of any script.
pub spec fn is_short_for(key: [u8], keys: [Text], who: Size) -> Bool {
  who < keys.size
    and key.size > 0
    and key != nobody
    and (every other in 0..keys.size { key.is_prefix_of(keys[other].bytes) == (other == who) })
    and every char in keys[who][key.size..].chars {
      unicode.category(char) is not (:decimal_number | :letter_number | :other_number)
    }
}

// Returns the contestant whose name is `name` or starts with it, or none for "nobody".
fn recipient(name: Str, keys: [Text]) -> Size? {
  claim if succeeds { refers_to(key_of(name), keys, result) }

  // A whole name is never refused.
  claim if not key_of(name).is_empty() and keys.has(key_of(name)) { succeeds }

  key = key_of(name)
  if key.is_empty() { fail Mistake.missing_name }
  if key == nobody { return none }
  if keys.find(key) is some(who) { return who }

  who = keys.find_where(full => full.starts_with(key)) else fail Mistake.unknown_name(name)
  if keys.count(full => full.starts_with(key)) > 1 { fail Mistake.ambiguous_name(name) }

  // "Table 8" is more likely a slip than eight points for Table 7, and "Year 7" isn't seven points
  // for Year 7 Blue.
  if has_numeral(keys[who][key.size..]) { fail Mistake.unknown_name(name) }
  who
}
