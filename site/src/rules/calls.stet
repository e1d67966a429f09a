// Finding a template's calls in an article, and reading their fields.
import json { Json }
import unicode
import ./markup
import ./nesting { is_at }
import ./scanning

part proofs/calls

pub data Field { name: Text, value: Text }

pub Field is Json

// Whether a call has this field again, with a different value.
pub fn Field.is_repeated_in(self, fields: [Field]) -> Bool {
  fields.any(other => other.name == @name and other.value != @value)
}

// One part of a call. Its value is empty if it holds nothing but comments. `notes` are the comments
// that aren't in a filled-in value.
type Part { field: Field, notes: List<Text> }
  claim every note in @notes { markup.fits_in_comment(note) }

spec fn is_in_braces(source: [u8]) -> Bool { source.starts_with(`{{`) and source.ends_with(`}}`) }

fn raw_parts(source: Str) -> List<Text> {
  claim not result.is_empty()
  claim if is_in_braces(source) { `{{` + result.join("|") + `}}` == source }
  claim if is_in_braces(source) { result.map(raw => raw.bytes) == scanning.call_parts(source) }

  claim never panics
  claim terminates

  nesting.split(source.trim_prefix(`{{`).trim_suffix(`}}`), "|")
}

pub fn is_filled_in(value: Str) -> Bool {
  claim if markup.shows_something(value) { result }
  claim never panics
  claim terminates

  not nesting.take_comments(value).0.is_blank()
}

fn read_part(raw_name: Str, raw_value: Str) -> Part {
  (name, name_notes) = nesting.take_comments(raw_name)
  if is_filled_in(raw_value) {
    return Part { field: Field { name: name.trim(), value: raw_value.trim() }, notes: name_notes }
  }

  notes = name_notes + nesting.take_comments(raw_value).1
  Part { field: Field { name: name.trim(), value: "" }, notes }
}

// A part's value is all that follows its first equals sign that isn't nested in anything.
spec fn value_of(raw: [u8]) -> [u8] {
  equals = scanning.next_bare(raw, 0, "=")
  if equals == raw.size { raw } else { raw[equals + 1..] }
}

// If a part's value shows anything, the field has all of that value but the spaces around it.
spec fn holds_value_of(field: Field, raw: [u8]) -> Bool {
  value = value_of(raw)
  if markup.shows_something(value) {
    not field.value.is_empty() and field.value.bytes == value.trim()
  }
}

spec fn is_read_from(field: Field, raw: [u8]) -> Bool {
  equals = scanning.next_bare(raw, 0, "=")
  holds_value_of(field, raw)
    and (equals == raw.size
      or field.name.bytes == scanning.without_comments(raw[..equals], 0).trim())
}

// A value with no name is known by its position, as it is in MediaWiki.
fn read_parts(raws: [Text]) -> List<Part> {
  require not raws.is_empty()
  claim result.size == raws.size - 1
  claim every i, part in result { is_read_from(part.field, raws[i + 1]) }
  claim never panics
  claim terminates

  var parts = List<Part>(), unnamed = 0
  for raw in raws[1..] {
    sides = nesting.split(raw, "=")
    proof markup.trimming_leaves_what_shows(value_of(raw))
    if sides.size == 1 {
      unnamed += 1
      parts.push(read_part("{unnamed}", raw))
    } else {
      proof markup.join_from_front(sides, "=")
      parts.push(read_part(sides[0], sides[1..].join("=")))
    }
  }

  parts
}

// Every field that a call mentions, including the empty ones.
pub fn all_fields(source: Str) -> List<Field> {
  claim if is_in_braces(source) {
    parts = scanning.call_parts(source)
    result.size == parts.size - 1 and every i, field in result { is_read_from(field, parts[i + 1]) }
  }

  claim never panics
  claim terminates

  read_parts(raw_parts(source)).map(part => part.field)
}

// Whether each part that gives a plainly named field a value has that field here.
spec fn are_filled_from(fields: [Field], parts: [[u8]]) -> Bool {
  every i in 1..parts.size {
    every field: Field {
      if markup.spells(parts[i], field.name, field.value) { fields.has(field) }
    }
  }
}

pub fn filled_fields(source: Str) -> List<Field> {
  claim every fields: List<Field> {
    if is_call_of(source, name_in(source), fields) { result == fields }
  }

  claim if is_in_braces(source) { are_filled_from(result, scanning.call_parts(source)) }

  // However a call is garbled, nothing that shows in any of its values is passed over.
  claim every raw in raw_parts(source)[1..] {
    if markup.shows_something(value_of(raw)) {
      any field in result { holds_value_of(field, raw) }
    }
  }

  claim never panics
  claim terminates

  all = all_fields(source)
  filled = all.filter(field => not field.value.is_empty())

  spec parts = scanning.call_parts(source)
  prove if is_in_braces(source) { are_filled_from(filled, parts) } by {
    prove every i in 1..parts.size {
      every field: Field {
        if markup.spells(parts[i], field.name, field.value) {
          all[i - 1] == field and not field.value.is_empty()
        }
      }
    } by {
      spelled_fields_are_read(parts[i], all[i - 1])
    }
  }

  filled
}

// All that a whole call has before its first bar, apart from comments.
pub fn name_of(source: Str) -> Text {
  claim if is_in_braces(source) { result.bytes == name_in(source) }
  claim never panics
  claim terminates

  nesting.take_comments(raw_parts(source)[0]).0.trim()
}

spec fn name_in(source: [u8]) -> [u8] {
  scanning.without_comments(scanning.call_parts(source)[0], 0).trim()
}

fn read_notes(source: Str) -> List<Text> {
  claim every note in result { markup.fits_in_comment(note) }
  claim never panics
  claim terminates

  raws = raw_parts(source)
  var notes = nesting.take_comments(raws[0]).1
  for part in read_parts(raws) {
    for note in part.notes {
      // The name mustn't close the comment in which this is written.
      label = part.field.name.replace(">", "&gt;")
      notes.push("{label}: {note}")
    }
  }

  notes
}

// Returns the name of the template whose braces open at `start`, even if they never close.
pub fn name_at(text: Str, start: Int) -> Text {
  require 0 <= start, is_at(text, start, `{{`)
  claim every stop in start + 2..text.size {
    if markup.is_plain(text.bytes[start + 2..stop], '|') and text[stop] is '|' | '}' {
      result.bytes == text.bytes[start + 2..stop].trim()
    }
  }

  claim never panics
  claim terminates

  var at = start + 2
  while at < text.size and text[at] is not ('|' | '{' | '}') {
    invariant every stop in start + 2..at {
      not (markup.is_plain(text.bytes[start + 2..stop], '|') and text[stop] is '|' | '}')
    }

    at = nesting.sealed_end(text, at) else (at + 1)
  }

  prove if not text.bytes[start + 2..at].has('<') {
    scanning.without_comments(text.bytes[start + 2..at], 0) == text.bytes[start + 2..at]
  } by {
    markup.plain_has_no_comments(text.bytes[start + 2..at], 0)
  }

  nesting.take_comments(text[start + 2..at]).0.trim()
}

pub const direction_marks: List<Text> = [
  "\u{200e}",
  "\u{200f}",
  "\u{202a}",
  "\u{202b}",
  "\u{202c}",
  "\u{202d}",
  "\u{202e}",
]

fn evenly_spaced(name: Str) -> Text {
  var plain = name.replace("_", " ")
  if plain.is_ascii() { return plain.words().list().join(" ") }
  for mark in direction_marks { plain = plain.replace(mark, "") }

  unicode.words(plain).join(" ")
}

// Two names mean the same template if they have the same key. MediaWiki ignores the namespace,
// underscores, the kind and number of spaces, direction marks and the case of the first letter.
pub fn name_key(name: Str) -> Text {
  whole = evenly_spaced(name)
  (namespace, rest) = whole.trim_prefix(":").cut(':')
  spaced = if namespace.trim().equals_no_case_ascii("template") and rest is some(bare) {
    bare.trim()
  } else {
    whole[..]
  }

  first = spaced.first_chars(1)
  unicode.lower(first) + spaced[first.size..]
}

// `lead` is the article's text between the previous call and this one, and `source` is the call
// as it's written. `fields` has just those that are filled in.
pub type Call {
  pub readonly lead: Text,
  pub readonly source: Text,
  pub readonly fields: List<Field>,
  pub readonly notes: List<Text>,
}
  claim every note in @notes { markup.fits_in_comment(note) }

// An article, cut at the calls of one template. It's tangled if one of those is never closed, is
// inside another, or may not be a call at all.
pub data Reading { calls: List<Call>, tail: Text, is_tangled: Bool }

pub spec fn Reading.text(self) -> [u8] {
  @calls.flat_map(call => call.lead.bytes + call.source.bytes) + @tail.bytes
}

// Where the source of one of the calls starts in the article.
spec fn start_of(calls: [Call], index: Int) -> Int {
  require 0 <= index < calls.size

  calls[..index].flat_map(call => call.lead.bytes + call.source.bytes).size + calls[index].lead.size
}

spec fn is_one_of(name: Text, names: [Text]) -> Bool {
  names.map(it => name_key(it)).has(name_key(name))
}

spec fn is_named_at(text: Str, at: Int, names: [Text]) -> Bool {
  require text.size <= Size.max_items()

  appears_at(text, `{{`, at) and is_one_of(name_at(text, at), names)
}

// Whether the template is named here after two braces, outside any comment or sealed tag.
spec fn is_called_at(text: Str, at: Int, names: [Text]) -> Bool {
  require text.size <= Size.max_items()

  is_named_at(text, at, names)
    and every quote in 0..at { (scanning.sealed_end(text, quote) else 0) <= at }
}

fn call_starts(text: Str, names: [Text]) -> List<Int> {
  claim every at in 0..text.size {
    if is_called_at(text, at, names) { result.has(at) }
  }

  claim every at in result { is_named_at(text, at, names) }
  claim every i in 1..result.size { result[i - 1] < result[i] }

  claim never panics
  claim terminates

  keys = names.map(name => name_key(name))
  var starts = List<Int>(), at = 0
  while at < text.size {
    if text[at] == '{' and is_at(text, at, `{{`) and keys.has(name_key(name_at(text, at))) {
      starts.push(at)
    }

    at = nesting.sealed_end(text, at) else (at + 1)
  }

  starts
}

// Whether the call from `start` to `end` has a name of plain words, which goes up to `stop`.
spec fn has_plain_name(text: [u8], start: Int, stop: Int, end: Int) -> Bool {
  0 <= start
    and start + 2 <= stop <= end - 2
    and end <= text.size
    and markup.is_plain(text[start + 2..stop], '|')
    and (text[stop] == '|' or stop == end - 2)
}

spec fn starts_plainly(text: [u8], start: Int, end: Int) -> Bool {
  not appears_at(text, `{`, start - 1)
    and any stop in start..end { has_plain_name(text, start, stop, end) }
}

// Whether the call here is closed, starts plainly and has no other of that template inside it.
spec fn is_untangled_at(text: Str, start: Int, names: [Text]) -> Bool {
  require text.size <= Size.max_items()

  end = scanning.group_end(text, start) else return false
  starts_plainly(text, start, end)
    and every at in start + 1..end { not is_named_at(text, at, names) }
}

// A new call would lose whatever follows the name, as in {{Lake {{coord|1|2}}|…}}, where a bar is
// missing. With a third brace at each end, it's a parameter.
fn is_surely_a_call(text: Str, start: Int, end: Int) -> Bool {
  require 0 <= start,
    start + 4 <= end <= text.size,
    is_at(text, start, `{{`),
    is_at(text, end - 2, `}}`)
  claim if result { name_of(text[start..end]) == name_at(text, start) }
  claim if starts_plainly(text, start, end) { result }
  claim never panics
  claim terminates

  prove every stop in start..end {
    if has_plain_name(text, start, stop, end) {
      name_in(text.bytes[start..end]) == text.bytes[start + 2..stop].trim()
    }
  } by {
    plain_name_is_read(text, start, stop, end)
  }

  name_of(text[start..end]) == name_at(text, start)
    and not (start > 0 and text[start - 1] == '{' and text.get(end) == '}')
}

// Whether this is the whole call that starts there, with its fields.
spec fn is_read_at(text: [u8], start: Int, call: Call) -> Bool {
  appears_at(text, call.source, start)
    and is_in_braces(call.source)
    and scanning.group_end(text, start) == start + call.source.size
    and are_filled_from(call.fields, scanning.call_parts(call.source))
}

// Whether the call has nothing before its first bar but comments and one of these names.
spec fn has_name_at(text: Str, start: Int, call: Call, names: [Text]) -> Bool {
  require text.size <= Size.max_items()

  is_named_at(text, start, names) and name_in(call.source) == name_at(text, start).bytes
}

fn read_call(lead: Str, source: Str) -> Call {
  Call { lead, source, fields: filled_fields(source), notes: read_notes(source) }
}

// Finds the calls of the template that goes by any of these names.
pub fn read_article(text: Str, names: [Text]) -> Reading {
  claim never panics
  claim terminates

  // Every byte of the article is in one of the pieces, in order.
  claim result.text() == text.bytes
  claim every call in result.calls { call.fields == filled_fields(call.source) }

  // No call is passed over, and each that's found has one of these names.
  claim result.is_tangled or every at in 0..text.size {
    if is_called_at(text, at, names) {
      any i in 0..result.calls.size { start_of(result.calls, i) == at }
    }
  }

  claim every i, call in result.calls { is_read_at(text, start_of(result.calls, i), call) }
  claim every i, call in result.calls { has_name_at(text, start_of(result.calls, i), call, names) }

  // It's only tangled for a reason.
  claim if result.is_tangled {
    any at in 0..text.size {
      is_named_at(text, at, names) and not is_untangled_at(text, at, names)
    }
  }

  var calls = List<Call>(), done = 0, is_tangled = false
  starts = call_starts(text, names)
  for count, start in starts {
    invariant is_tangled
      or (calls.size == count and every i in 0..count { start_of(calls, i) == starts[i] })
    invariant if is_tangled {
      any i in 0..count { not is_untangled_at(text, starts[i], names) }
    } else {
      count == 0 and done == 0 or count > 0 and scanning.group_end(text, starts[count - 1]) == done
    }

    invariant every i, call in calls { is_read_at(text, start_of(calls, i), call) }
    invariant every i, call in calls { has_name_at(text, start_of(calls, i), call, names) }
    invariant calls.flat_map(call => call.lead.bytes + call.source.bytes) == text.bytes[..done]

    if start >= done
        and nesting.group_end(text, start) is some(end)
        and is_surely_a_call(text, start, end) {
      calls.push(read_call(text[done..start], text[start..end]))
      done = end
    } else {
      is_tangled = true
    }
  }

  Reading { calls, tail: text[done..], is_tangled }
}

// A well-formed call is found whole, with each value that it spells, unless its article is stopped.
pub proof fn no_value_is_missed(
  text: Str,
  names: [Text],
  start: Int,
  head: [u8],
  parts: [[u8]],
  field: Field,
) {
  require text.size <= Size.max_items(), is_called_at(text, start, names)
  require markup.is_well_formed_call(head, parts),
    appears_at(text, markup.call_text(head, parts), start)
  require any part in parts { markup.spells(part, field.name, field.value) }
  claim if read_article(text, names) returns reading {
    reading.is_tangled or any call in reading.calls {
      call.source.bytes == markup.call_text(head, parts) and call.fields.has(field)
    }
  }

  if read_article(text, names) returns reading and not reading.is_tangled {
    prove every i, call in reading.calls {
      if start_of(reading.calls, i) == start {
        call.source.bytes == markup.call_text(head, parts) and call.fields.has(field)
      }
    } by {
      call_has_field(text, start, call, head, parts, field)
    }
  }
}

pub spec fn are_well_formed(name: [u8], fields: [Field], notes: [Text]) -> Bool {
  markup.is_plain_name(name)
    and (every field in fields {
      markup.is_plain_name(field.name) and markup.is_well_formed_value(field.value)
    })
    and every note in notes { markup.fits_in_comment(note) }
}

// Whether this is one well-formed call of that template, whose parts spell just those fields.
pub spec fn is_call_of(source: [u8], name: [u8], fields: [Field]) -> Bool {
  parts = scanning.call_parts(source)
  markup.is_group(source)
    and is_in_braces(source)
    and name_in(source) == name
    and parts.size == fields.size + 1
    and every i, field in fields { markup.spells(parts[i + 1], field.name, field.value) }
}

fn is_one_group(source: Str) -> Bool {
  claim if markup.is_group(source) { result }

  proof call_is_whole(source, [])
  nesting.group_end(source, 0) == source.size
}

// A lone brace at the end of the last value would be taken for one of the call's own.
fn closed(unclosed: Str) -> Text {
  tight = unclosed + `}}`
  if unclosed.ends_with(`}`) and not is_one_group(tight) { unclosed + ` }}` } else { tight }
}

// Writes a call that has the same layout and notes as `original`.
pub fn write_call(name: Str, fields: [Field], original: Call) -> Text {
  claim if are_well_formed(name, fields, original.notes) { is_call_of(result, name, fields) }

  notes = original.notes.map(note => "<!-- {note} -->")
  if not original.source.has('\n') {
    parts = fields.map(field => "|{field.name}={field.value}")
    proof lines_are_laid_out(notes + parts, fields, original.notes, [], 0)
    proof layout_is_read(name, fields, original.notes, [], 0)
    return closed(`{{` + name + (notes + parts).join(""))
  }

  newline = if original.source.contains("\r\n") { "\r\n" } else { "\n" }
  width = fields.map(field => field.name.char_count()).max() else 0
  lines = notes + fields.map(field => "| {field.name.pad_end(width)} = {field.value}")
  ended = lines.map(line => line + newline)
  proof lines_are_laid_out(ended, fields, original.notes, newline, width)
  proof layout_is_read(name, fields, original.notes, newline, width)
  `{{` + name + newline + ended.join("") + `}}`
}

// Whether this is one whole call of that template, with just those values.
pub fn reads_back(source: Str, name: Str, fields: [Field]) -> Bool {
  claim if is_call_of(source, name, fields) { result }
  claim if result { name_of(source) == name and filled_fields(source) == fields }

  is_one_group(source) and name_of(source) == name and filled_fields(source) == fields
}

// Whether a value would be read back as it is. A stray bar or bracket would spill out of its field,
// and a tag that's left open would swallow the article's text, up to any closer that's there.
pub fn is_writable(value: Str) -> Bool {
  claim if markup.is_well_formed_value(value) { result }
  claim never panics
  claim terminates

  source = `{{t|v=` + value + "\n" + `}}`
  proof trial_is_read(Field { name: "v", value }, source)
  proof call_is_whole(source, nesting.every_closing_tag)
  nesting.group_end(source + nesting.every_closing_tag, 0) == source.size
    and filled_fields(source) == [Field { name: "v", value }]
}
