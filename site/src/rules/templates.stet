// A template's names and fields, read from what an editor pastes.
import json { Json }
import unicode
import ./calls
import ./nesting

// `listing` is a blank call, as a template's documentation gives it, or a plain list of fields.
// `names` has commas between its names. The first is the template's own, unless a call gives that.
pub data Pasted { names: Text = "", listing: Text = "" }

pub Pasted is Json

pub data Template { names: List<Text>, fields: List<Text> }

pub fn Template.name(self) -> Str { @names.first() else "" }

pub fn Template.is_complete(self) -> Bool { not @names.is_empty() and not @fields.is_empty() }

// These come along when a list is copied from a web page, and MediaWiki would count them as part of
// a field's name.
fn is_invisible(c: Char) -> Bool {
  c.is_space() or c is '\u{200b}' | '\u{feff}' or calls.direction_marks.has("{c}")
}

fn trimmed(text: Str) -> Text { unicode.trim_where(text, c => is_invisible(c)) }

fn tidy(names: [Text]) -> List<Text> {
  var kept = List<Text>()
  for name in names.map(it => trimmed(it)) {
    if not name.is_blank() and not kept.has(name) { kept.push(name) }
  }

  kept
}

fn blank_call(listing: Str) -> Str? {
  start = try listing.find_bytes(`{{`)

  // A template that follows an equals sign is a field's sample value.
  if listing[..start].lines().any(line => line.has('=') and not line.starts_with("<")) {
    return none
  }

  listing[start..nesting.group_end(listing, start) else listing.size]
}

fn listed_fields(listing: Str) -> List<Text> {
  lines = nesting.split(listing, "\n")
  parts = lines.flat_map(line => nesting.split(trimmed(line).trim_prefix("*"), "|"))
  parts.flat_map(part => nesting.split(part.cut('=').0, ","))
}

// In a blank call, a bare word is a field's name and not an unnamed value.
fn fields_of(source: Str) -> List<Text> {
  // Comments are still there if the call was inside <pre>.
  inside = nesting.take_comments(source[2..].trim_suffix(`}}`)).0
  nesting.split(inside, "|")[1..].flat_map(part => {
    if part.cut('=') is (name, some(_)) { ["{name}"] } else { listed_fields(part) }
  })
}

pub fn Pasted.template(self) -> Template {
  typed = nesting.split(@names.replace(`{{`, "").replace(`}}`, ""), ",")
  names: List<Text> = typed.map(name => "{name.trim().trim_prefix("Template:")}")
  listing = nesting.take_comments(@listing).0
  source = blank_call(listing)
    else return Template { names: tidy(names), fields: tidy(listed_fields(listing)) }
  Template { names: tidy([calls.name_at(source, 0)] + names), fields: tidy(fields_of(source)) }
}

test "a blank call gives both the name and the fields" {
  listing = "<pre style=x>\{\{Lake\n| name = \{\{PAGENAME}} <!-- a, b | c -->\n| depth = 1, 2\n| name\n}}</pre>"
  expect Pasted { listing }.template() == Template { names: ["Lake"], fields: ["name", "depth"] }
}

test "a plain list can be written in several ways" {
  listing = each(
    "name, max depth",
    "name\r\n\r\nmax depth\r\n",
    "* name\n* max depth",
    "| name = \{\{a|b}}\n| max depth =",
  )
  template = Pasted { names: `{{Lake}}, Template:Loch,`, listing }.template()
  expect template == Template { names: ["Lake", "Loch"], fields: ["name", "max depth"] }
}

test "a redirect doesn't take the place of a blank call's name" {
  expect Pasted { names: "Loch", listing: `{{Lake|a=}}` }.template().names == ["Lake", "Loch"]
}

test "a list's invisible marks, comments and sample values aren't taken for names" {
  listing = each(
    "\{\{Lake\n| name\u{a0}\u{a0}=\n|\u{a0}depth\u{200e} =\n}}",
    "name\ndepth <!-- use \{\{convert|5|m}} -->",
    "\{\{Lake\n| name = Bled,\nSlovenia\n| depth =\n}}",
  )
  expect Pasted { names: "Lake", listing }.template()
    == Template { names: ["Lake"], fields: ["name", "depth"] }
}
