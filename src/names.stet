// Reads the list of sample names that a technician types, such as "N1..N12, pond".
import unicode

// This is so that a slip of the finger can't make millions of samples.
const max_range_size = 10_000

// These separate names as a comma does, so that a spreadsheet's row or column can be pasted.
const tab_and_line_breaks = "\t\n\r\x0b\x0c\u{85}\u{2028}\u{2029}"

pub type Problem = no_names | repeated(Text) | bad_range(Text) | long_range(Text)

pub fn Problem.message(self) -> Text {
  match self {
    :no_names => "Name at least one sample."
    :repeated(name) => "{name} is listed twice."
    :bad_range(range) => "{range} isn't a range. Write one like N1..N12."
    :long_range(range) => "{range} is more than {max_range_size.with_commas()} samples."
  }
}

pub fn parse(typed: Str) -> List<Text> {
  var list = copy typed
  for separator in tab_and_line_breaks.chars { list = list.replace("{separator}", ",") }

  var names = List<Text>(), seen = Set<Text>()
  for part in list.split(',') {
    entry = unicode.trim(part)
    if entry.is_empty() { continue }
    for name in expand(entry) {
      if not seen.add(unicode.name_key(name)) { fail Problem.repeated(name) }
      names.push(name)
    }
  }

  if names.is_empty() { fail Problem.no_names }
  names
}

// Returns the names in a range, or else the one name. Leading zeros are kept.
fn expand(entry: Str) -> List<Text> {
  (first, some(last)) = entry.cut_text("..") else return [entry]
  (prefix, first_digits) = split_number(unicode.trim(first))
  (last_prefix, last_digits) = split_number(unicode.trim(last))
  start = first_digits.to_int() else fail Problem.bad_range(entry)
  end = last_digits.to_int() else fail Problem.bad_range(entry)
  if end < start or not (last_prefix.is_empty() or last_prefix == prefix) {
    fail Problem.bad_range(entry)
  }

  if end - start >= max_range_size { fail Problem.long_range(entry) }
  List.filled_by(
    end - start + 1,
    step => prefix + "{start + step}".pad_start(first_digits.size, '0'),
  )
}

// Splits off the digits at the end of a name.
fn split_number(name: Str) -> (Str, Str) {
  start = if name.bytes.find_last_where(byte => not byte.is_digit()) is some(at) {
    at + 1
  } else {
    0
  }

  (name[..start], name[start..])
}
