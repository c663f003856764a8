import json { Json }
import unicode
import ./terms { Grade }

pub data Consultant { name: Text, grade: Grade }
pub Consultant is Json

// Consultants' names match if they have the same key. Besides case, it ignores how words are spaced
// and whether an apostrophe is curly, since neither can be seen on the page.
pub fn consultant_key(name: Str) -> Text {
  unicode.name_key(unicode.words(name).join(" ").replace("’", "'"))
}

// A team may have several spellings of one name, and then the closest is meant.
pub fn member_called(name: Str, team: [Consultant]) -> Consultant? {
  claim (result is none) == every it in team { consultant_key(it.name) != consultant_key(name) }
  claim if result is some(it) {
    team.has(it) and consultant_key(it.name) == consultant_key(name)
  }

  claim every it in team { it.name != name or result?.name == name }

  wanted = consultant_key(name)
  alike = team.filter(it => consultant_key(it.name) == wanted)
  alike.first_where(it => it.name == name)
    else alike.first_where(it => unicode.name_key(it.name) == unicode.name_key(name))
    else alike.first()
}
