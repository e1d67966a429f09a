// Repairs by hand, which outrank any pairing.
import json { Json }
import ./calls { Field }

pub type Remedy = place(List<Field>) | drop

// An editor's decision about one value in one of an article's calls. It names the value as well as
// the field, so it lapses if the article changes.
pub data Fix { call: Int, field: Field, remedy: Remedy }

pub Remedy is Json
pub Fix is Json

pub fn fix_for(fixes: [Fix], call: Int, field: Field) -> read Fix? {
  claim (result is none) == every fix in fixes { fix.call != call or fix.field != field }
  claim if result is some(fix) { fixes.has(fix) and fix.call == call and fix.field == field }

  fixes.first_where(fix => fix.call == call and fix.field == field)
}

// The call's values that nobody has dealt with by hand.
pub fn unfixed_fields(fields: [Field], call: Int, fixes: [Fix]) -> List<Field> {
  claim result
    == fields.filter(field => not fixes.any(fix => fix.call == call and fix.field == field))

  fields.filter(field => fix_for(fixes, call, field) is none)
}
