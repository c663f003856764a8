// The grade that the work form gives a piece of work, as a name is typed and "Senior time" is
// ticked or unticked. New work has one rule, and an edit has another.
import ./books { Report }
import ./team { Consultant, member_called }
import ./terms { Grade }

// New work has its consultant's grade on the team. A tick against that lasts until the name is
// someone else's. A newcomer has the grade that was last ticked while the name was no member's.
data NewWork { newcomer_grade: Grade = :standard }

fn NewWork.grade_for(self, member: Consultant?) -> Grade { member?.grade else @newcomer_grade }

fn NewWork.tick(edit self, grade: Grade, member: Consultant?) {
  if member is none { @newcomer_grade = grade }
}

// An edit keeps the entry's grade, or the one that was last ticked, unless the entry is given to
// another member. That's one who neither did the work nor was named when the tick was made.
data Edit { kept_grade: Grade, author: Text, ticked_for: Text }

fn Edit.grade_for(self, member: Consultant?, team: [Consultant]) -> Grade {
  named = member else return @kept_grade
  is_another = [@author, @ticked_for].all(name => member_called(name, team) != named)
  if is_another { named.grade } else { @kept_grade }
}

fn Edit.tick(edit self, grade: Grade, name: Str) { (@kept_grade, @ticked_for) = (grade, name) }

type Rule = logging(NewWork) | editing(Edit)

// The name as it has been typed so far, and the grade that the work would be saved with.
pub type Grading { pub readonly name: Text, pub readonly grade: Grade, rule: Rule }

pub fn Grading.of_new_work() -> Grading {
  Grading { name: "", grade: :standard, rule: :logging(NewWork {}) }
}

pub fn Grading.of_edit(report: Report) -> Grading {
  (name, grade) = (report.consultant, report.grade)
  Grading {
    name,
    grade,
    rule: :editing(Edit { kept_grade: grade, author: name, ticked_for: name }),
  }
}

// The rule is asked afresh whenever the name comes to mean someone else. On the way to "Samira" the
// field says "Sam", whose grade mustn't be left behind.
pub fn Grading.set_name(edit self, name: Str, team: [Consultant]) {
  member = member_called(name, team)
  if member != member_called(@name, team) {
    @grade = match @rule {
      :logging(rule) => rule.grade_for(member)
      :editing(rule) => rule.grade_for(member, team)
    }
  }

  @name = name
}

pub fn Grading.tick(edit self, grade: Grade, team: [Consultant]) {
  @grade = grade
  match edit @rule {
    :logging(rule) => rule.tick(grade, member_called(@name, team))
    :editing(rule) => rule.tick(grade, @name)
  }
}

// The form stays open for more new work. The name and its grade stay, but what was ticked for one
// newcomer isn't passed on to the next.
pub fn Grading.begin_another(edit self) { @rule = :logging(NewWork {}) }
