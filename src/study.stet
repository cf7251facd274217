// Works out which simulations it takes to measure some proposals, so that they can share the work.
import parallel
import ./change { Change }
import ./degree { Degree }
import ./luck { Exam }
import ./outline { Outline }
import ./plan { Plan }

// One version of the degree to send students through.
pub data Trial { plan: Size, new_exams: List<NewExam> }
pub data NewExam { course: Size, exam: Exam }

// A trial goes just as the usual degree does for this many terms, so it can start from there.
pub data Start { trial: Size, after_terms: Size }

pub data Study {
  exams: List<Exam>,  // The usual ones, for each course.
  plans: List<Plan>,  // The first is the usual one.
  trials: List<Trial>,
  starts: List<Start>,  // One for each trial, earliest first.
  answers: List<Size>,  // The trial for each proposal.
}

// No proposal may make the degree impossible to finish.
pub fn Study.of(degree: Degree, proposals: [List<Change>]) -> Study {
  var layouts = Map<List<Change>, Size>(), trials = Map<Trial, Size>(), answers = List<Size>()
  layouts.put([], 0)
  for changes in proposals {
    plan = position(edit layouts, changes.filter(each_one => each_one is not :pass(_, _)))
    answers.push(position(edit trials, Trial { plan, new_exams: new_exams(changes, degree) }))
  }

  usual = Outline.of(degree)
  versions = parallel.map(layouts.keys(), changes => Version.of(changes, usual))
  var starts = List<Start>(), plans = List<Plan>()
  for trial, at in trials {
    var after_terms = versions[trial.plan].shared_terms
    for new in trial.new_exams {
      after_terms = min(after_terms, usual.first_terms[new.course])
    }

    starts.push(Start { trial: at, after_terms })
  }

  starts.sort_by(start => start.after_terms)
  for version in take versions { plans.push(version.plan) }
  exams = degree.courses.map(course => Exam.of(course))
  Study { exams, plans, trials: trials.keys(), starts, answers }
}

// Numbers the keys in the order that they're first seen.
fn position<K: Key + Copy + Owned>(edit seen: Map<K, Size>, key: K) -> Size {
  next = seen.size
  seen.get_or_insert(key, next)
}

// A course's last pass rate is the one that counts.
fn new_exams(changes: [Change], degree: Degree) -> List<NewExam> {
  var exams = List<NewExam>()
  for each_one in changes {
    :pass(pass_rate, course) = each_one else continue
    usual = degree.courses[course]
    exams.retain(earlier => earlier.course != course)
    if pass_rate != usual.pass_rate {
      exams.push(NewExam { course, exam: Exam.of(usual).with_rate(pass_rate) })
    }
  }

  exams
}

// What some changes make of the degree, apart from its exams.
type Version { plan: Plan, shared_terms: Size }

fn Version.of(changes: [Change], usual: Outline) -> Version {
  degree = change.apply(changes, usual.degree) catch _ {
    panic("a proposal leaves the degree possible")
  }

  changed = Outline.of(degree)
  Version { plan: Plan.of(changed), shared_terms: usual.terms_shared_with(changed) }
}
