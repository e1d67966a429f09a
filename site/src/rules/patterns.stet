// A pattern says how several parts are written as one value, for a split or for a join.
import json { Json }
import ./nesting { group_end, is_at, next_at_top }

pub data Pattern { before: Text = "", between: Text, after: Text = "" }

pub Pattern is Json

// Whether any of the parts is written inside a template.
pub fn Pattern.has_template(self) -> Bool {
  leaves_template_open(@before) or leaves_template_open(@between)
}

// Whether the part in this place has an equals sign that makes it a named option of the pattern's
// template, as display=title is in {{coord|46|display=title}}.
pub fn Pattern.makes_option_of(self, index: Int, part: Str) -> Bool {
  part.has('=')
    and nesting.split(part, "=").size > 1
    and leaves_part_unnamed(@before + @between.repeat(index))
}

// Whether two braces stay open here. The first of {{{!}} is just a lone one.
fn is_left_open_at(text: Str, at: Int) -> Bool {
  is_at(text, at, `{{`) and group_end(text, at) is none and group_end(text, at + 1) is none
}

// Whether what's written after this text would be inside a template.
pub fn leaves_template_open(text: Str) -> Bool {
  claim never panics
  claim terminates

  var at = 0
  while at < text.size {
    if is_left_open_at(text, at) { return true }
    at = next_at_top(text, at)
  }

  false
}

// Whether it would be in a part of a template that has had no equals sign yet.
fn leaves_part_unnamed(text: Str) -> Bool {
  claim never panics
  claim terminates

  var at = 0, is_in_template = false, is_unnamed = false
  while at < text.size {
    if is_left_open_at(text, at) { is_in_template = true }
    if text[at] == '|' { is_unnamed = is_in_template }
    if text[at] == '=' { is_unnamed = false }
    at = next_at_top(text, at)
  }

  is_unnamed
}
