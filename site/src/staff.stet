// The team of consultants, as it's saved. rules/team.stet says when two of their names match.
import page
import unicode
import ./rules/books { Report }
import ./rules/team { Consultant, member_called }
import ./rules/terms { Grade }
import ./vault

pub data Member { key id: Text, consultant: Consultant }

pub live members = vault.consultants
  .map((id, consultant) => Member { id, consultant })
  .sorted_by(member => unicode.name_key(member.consultant.name))

pub live consultants = @members.map(it => it.consultant)

fn find(name: Str) -> Consultant? { member_called(name, @consultants) }

pub fn as_team_spells(report: Report) -> Report {
  Report { ..report, consultant: find(report.consultant)?.name else report.consultant }
}

// A name that's new joins the team.
pub fn newcomer_in(report: Report) -> Map<Text, Consultant> {
  if find(report.consultant) is not none { return Map() }
  with_new_ids([Consultant { name: report.consultant, grade: report.grade }])
}

pub fn with_new_ids(newcomers: [Consultant]) -> Map<Text, Consultant> {
  claim every _, it in result { newcomers.has(it) }

  var by_id = Map<Text, Consultant>()
  for newcomer in newcomers { by_id[page.uuid()] = newcomer }
  by_id
}

pub fn set_grade(member_id: Str, grade: Grade) { vault.set_grade(member_id, grade) }

pub fn remove_member(id: Str) { vault.remove_consultant(id) }
