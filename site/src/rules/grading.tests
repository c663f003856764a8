import ./helpers { ada_and_sam, report }

// "+" ticks the box, "-" unticks it and "another" logs the work. Anything else is typed as the
// name.
fn grade_after(take grading: Grading, steps: [Str]) -> Grade {
  for step in steps {
    match step {
      "+" => grading.tick(:senior, ada_and_sam)
      "-" => grading.tick(:standard, ada_and_sam)
      "another" => grading.begin_another()
      else => grading.set_name(step, ada_and_sam)
    }
  }

  grading.grade
}

fn new_work(steps: [Str]) -> Grade { grade_after(Grading.of_new_work(), steps) }

test new_work {
  ["Sam"]                            => :senior
  ["+", "Ada"]                       => :standard
  ["Sam", "Samira"]                  => :standard
  ["+", "Ada", "Adam"]               => :senior
  ["Ada", "+", "Adam"]               => :standard
  ["Sam", "-", "sam "]               => :standard
  ["Sam", "-", "Samx", "Sam"]        => :senior
  ["Zoë", "+", "another"]            => :senior
  ["Zoë", "+", "another", "Ada", ""] => :standard
}

fn edited(author: Str, grade: Grade, steps: [Str]) -> Grade {
  entry = Report { ..report("2027-03-08", 60, grade: grade), consultant: author }
  grade_after(Grading.of_edit(entry), steps)
}

test edited {
  "Ada", :senior, ["Adax", "Ada"]                   => :senior
  "Smaira", :senior, ["Ada", "Samira"]              => :senior
  "Ada", :standard, ["Sam"]                         => :senior
  "Ada", :standard, ["Sam", "Samira"]               => :standard
  "Ada", :standard, ["-", "Sam"]                    => :senior
  "Ada", :standard, ["Sam", "-", "Samx", "Sam"]     => :standard
  "Ada", :standard, ["Kim", "+", "Ada"]             => :senior
  "Ada", :standard, ["Sam", "-", "Kim", "-", "Sam"] => :senior
}

type Choice = Int where 0 <= it <= 4

const names: List<Text> = ["", "Ada", "Sam", "sam", "Samira"]

test "with no tick, only the last name counts, whatever is typed on the way to it" (
  on_the_way: List<Choice>,
  last: Choice,
  author: Choice,
  grade: Grade,
) {
  typed = (on_the_way + [last]).map(it => names[it][..])
  expect new_work(typed) == new_work([names[last]])
  expect edited(names[author], grade, typed) == edited(names[author], grade, [names[last]])
}
