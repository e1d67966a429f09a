// Finding a template's calls in an article, and reading their fields.
import json { Json }
import unicode
import ./markup
import ./nesting { is_at }
import ./scanning

pub data Field { name: Text, value: Text }

pub Field is Json

// One part of a call. Its value is empty if it holds nothing but comments. `notes` are the comments
// that aren't in a filled-in value.
data Part { field: Field, notes: List<Text> }

fn raw_parts(source: Str) -> List<Text> {
  claim not result.is_empty()
  claim if source.starts_with(`{{`) and source.ends_with(`}}`) {
    `{{` + result.join("|") + `}}` == source
  }

  claim never panics
  claim terminates

  nesting.split(source.trim_prefix(`{{`).trim_suffix(`}}`), "|")
}

pub fn is_filled_in(value: Str) -> Bool {
  claim if markup.shows_something(value) { result }
  claim never panics
  claim terminates

  not nesting.take_comments(value).0.is_blank()
}

fn read_part(raw_name: Str, raw_value: Str) -> Part {
  (name, name_notes) = nesting.take_comments(raw_name)
  if is_filled_in(raw_value) {
    return Part { field: Field { name: name.trim(), value: raw_value.trim() }, notes: name_notes }
  }

  notes = name_notes + nesting.take_comments(raw_value).1
  Part { field: Field { name: name.trim(), value: "" }, notes }
}

// A part's value is all that follows its first equals sign that isn't nested in anything.
spec fn value_of(raw: [u8]) -> [u8] {
  equals = scanning.next_bare(raw, 0, "=")
  if equals == raw.size { raw } else { raw[equals + 1..] }
}

// If a part's value shows anything, the field has all of that value but the spaces around it.
spec fn holds_value_of(field: Field, raw: [u8]) -> Bool {
  value = value_of(raw)
  if markup.shows_something(value) {
    not field.value.is_empty() and field.value.bytes == value.trim()
  }
}

// A value with no name is known by its position, as it is in MediaWiki.
fn read_parts(raws: [Text]) -> List<Part> {
  require not raws.is_empty()
  claim result.size == raws.size - 1
  claim every i, part in result { holds_value_of(part.field, raws[i + 1]) }
  claim never panics
  claim terminates

  var parts = List<Part>(), unnamed = 0
  for raw in raws[1..] {
    sides = nesting.split(raw, "=")
    proof markup.trimming_leaves_what_shows(value_of(raw))
    if sides.size == 1 {
      unnamed += 1
      parts.push(read_part("{unnamed}", raw))
    } else {
      proof markup.join_from_front(sides, "=")
      parts.push(read_part(sides[0], sides[1..].join("=")))
    }
  }

  parts
}

// Every field that a call mentions, including the empty ones.
pub fn all_fields(source: Str) -> List<Field> {
  read_parts(raw_parts(source)).map(part => part.field)
}

pub fn filled_fields(source: Str) -> List<Field> {
  // However a call is garbled, nothing that shows in any of its values is passed over.
  claim every raw in raw_parts(source)[1..] {
    if markup.shows_something(value_of(raw)) {
      any field in result { holds_value_of(field, raw) }
    }
  }

  claim never panics
  claim terminates

  all = all_fields(source)
  filled = all.filter(field => not field.value.is_empty())
  prove every i, raw in raw_parts(source)[1..] {
    holds_value_of(all[i], raw) and (all[i].value.is_empty() or filled.has(all[i]))
  }

  filled
}

// All that a whole call has before its first bar, apart from comments.
pub fn name_of(source: Str) -> Text { nesting.take_comments(raw_parts(source)[0]).0.trim() }

fn read_notes(source: Str) -> List<Text> {
  raws = raw_parts(source)
  var notes = nesting.take_comments(raws[0]).1
  for part in read_parts(raws) {
    for note in part.notes {
      notes.push("{part.field.name.replace("-->", "--&gt;")}: {note}")
    }
  }

  notes
}

// Returns the name of the template whose braces open at `start`, even if they never close.
pub fn name_at(text: Str, start: Int) -> Text {
  var at = start + 2
  while at < text.size and text[at] is not ('|' | '{' | '}') {
    at = nesting.sealed_end(text, at) else (at + 1)
  }

  nesting.take_comments(text[start + 2..at]).0.trim()
}

const direction_marks: List<Text> = [
  "\u{200e}",
  "\u{200f}",
  "\u{202a}",
  "\u{202b}",
  "\u{202c}",
  "\u{202d}",
  "\u{202e}",
]

fn evenly_spaced(name: Str) -> Text {
  var plain = name.replace("_", " ")
  if plain.is_ascii() { return plain.words().list().join(" ") }
  for mark in direction_marks { plain = plain.replace(mark, "") }

  unicode.words(plain).join(" ")
}

// Two names mean the same template if they have the same key. MediaWiki ignores the namespace,
// underscores, the kind and number of spaces, direction marks and the case of the first letter.
pub fn name_key(name: Str) -> Text {
  whole = evenly_spaced(name)
  (namespace, rest) = whole.trim_prefix(":").cut(':')
  spaced = if namespace.trim().equals_no_case_ascii("template") and rest is some(bare) {
    bare.trim()
  } else {
    whole[..]
  }

  first = spaced.first_chars(1)
  unicode.lower(first) + spaced[first.size..]
}

// `lead` is the article's text between the previous call and this one, and `source` is the call
// as it's written. `fields` has just those that are filled in.
pub data Call { lead: Text, source: Text, fields: List<Field>, notes: List<Text> }

// An article, cut at the calls of one template. It's tangled if one of those is never closed, is
// inside another, or may not be a call at all.
pub data Reading { calls: List<Call>, tail: Text, is_tangled: Bool }

pub spec fn Reading.text(self) -> [u8] {
  @calls.flat_map(call => call.lead.bytes + call.source.bytes) + @tail.bytes
}

// Where the source of one of the calls starts in the article.
spec fn start_of(calls: [Call], index: Int) -> Int {
  require 0 <= index < calls.size

  calls[..index].flat_map(call => call.lead.bytes + call.source.bytes).size + calls[index].lead.size
}

spec fn is_one_of(name: Text, names: [Text]) -> Bool {
  names.map(it => name_key(it)).has(name_key(name))
}

// Whether the template is named here after two braces, outside any comment or sealed tag.
spec fn is_called_at(text: Str, at: Int, names: [Text]) -> Bool {
  require text.size <= Size.max_items()

  appears_at(text, `{{`, at)
    and is_one_of(name_at(text, at), names)
    and every quote in 0..at { (scanning.sealed_end(text, quote) else 0) <= at }
}

fn call_starts(text: Str, names: [Text]) -> List<Int> {
  claim every at in 0..text.size {
    if is_called_at(text, at, names) { result.has(at) }
  }

  claim every at in result {
    appears_at(text, `{{`, at) and is_one_of(name_at(text, at), names)
  }

  claim never panics
  claim terminates

  keys = names.map(name => name_key(name))
  var starts = List<Int>(), at = 0
  while at < text.size {
    if text[at] == '{' and is_at(text, at, `{{`) and keys.has(name_key(name_at(text, at))) {
      starts.push(at)
    }

    at = nesting.sealed_end(text, at) else (at + 1)
  }

  starts
}

// A new call would lose whatever follows the name, as in {{Lake {{coord|1|2}}|…}}, where a bar is
// missing. With a third brace at each end, it's a parameter.
fn is_surely_a_call(text: Str, start: Int, end: Int) -> Bool {
  name_of(text[start..end]) == name_at(text, start)
    and not (start > 0 and text[start - 1] == '{' and text.get(end) == '}')
}

fn read_call(lead: Str, source: Str) -> Call {
  Call { lead, source, fields: filled_fields(source), notes: read_notes(source) }
}

// Finds the calls of the template that goes by any of these names.
pub fn read_article(text: Str, names: [Text]) -> Reading {
  claim never panics
  claim terminates

  // Every byte of the article is in one of the pieces, in order.
  claim result.text() == text.bytes
  claim every call in result.calls { call.fields == filled_fields(call.source) }

  // No call is passed over, and nothing else is taken for one.
  claim result.is_tangled or every at in 0..text.size {
    if is_called_at(text, at, names) {
      any i in 0..result.calls.size { start_of(result.calls, i) == at }
    }
  }

  claim every call in result.calls {
    call.source.starts_with(`{{`)
      and call.source.ends_with(`}}`)
      and is_one_of(name_of(call.source), names)
  }

  var calls = List<Call>(), done = 0, is_tangled = false
  starts = call_starts(text, names)
  for count, start in starts {
    invariant is_tangled
      or (calls.size == count and every i in 0..count { start_of(calls, i) == starts[i] })
    invariant 0 <= done <= text.size
    invariant calls.flat_map(call => call.lead.bytes + call.source.bytes) == text.bytes[..done]

    if start >= done
        and nesting.group_end(text, start) is some(end)
        and is_surely_a_call(text, start, end) {
      calls.push(read_call(text[done..start], text[start..end]))
      done = end
    } else {
      is_tangled = true
    }
  }

  Reading { calls, tail: text[done..], is_tangled }
}

fn is_one_group(source: Str) -> Bool { nesting.group_end(source, 0) == source.size }

// A lone brace at the end of the last value would be taken for one of the call's own.
fn closed(unclosed: Str) -> Text {
  tight = unclosed + `}}`
  if unclosed.ends_with(`}`) and not is_one_group(tight) { unclosed + ` }}` } else { tight }
}

// Writes a call that has the same layout and notes as `original`.
pub fn write_call(name: Str, fields: [Field], original: Call) -> Text {
  notes = original.notes.map(note => "<!-- {note} -->")
  if not original.source.has('\n') {
    parts = fields.map(field => "|{field.name}={field.value}")
    return closed(`{{` + name + (notes + parts).join(""))
  }

  newline = if original.source.contains("\r\n") { "\r\n" } else { "\n" }
  width = fields.map(field => field.name.char_count()).max() else 0
  lines = notes + fields.map(field => "| {field.name.pad_end(width)} = {field.value}")
  `{{` + name + newline + lines.map(line => line + newline).join("") + `}}`
}

// Whether this is one whole call of that template, with just those values.
pub fn reads_back(source: Str, name: Str, fields: [Field]) -> Bool {
  is_one_group(source) and name_of(source) == name and filled_fields(source) == fields
}

// Whether a value would be read back as it is. A stray bar or bracket would spill out of its field,
// and a tag that's left open would swallow the article's text, up to any closer that's there.
pub fn is_writable(value: Str) -> Bool {
  claim never panics
  claim terminates

  source = `{{t|v=` + value + "\n" + `}}`
  nesting.group_end(source + nesting.every_closing_tag, 0) == source.size
    and filled_fields(source) == [Field { name: "v", value }]
}
