// Works out which simulations it takes to measure some proposals, so that they can share the work.
import parallel
import ./change { Change }
import ./degree { Degree }
import ./luck { Exam }
import ./outline { Outline }
import ./plan { NeedRow, Plan }

// The students whom a trial's change can reach. Only they are sent through it.
pub type Group =
  | everyone
  | failed(course: Size)                    // For an easier exam.
  | held_back(course: Size, need: NeedRow)  // For a waived prerequisite.

// One version of the degree. Its group and its plan are positions in the study's.
pub data Trial { group: Size, plan: Size, new_exams: List<NewExam> = [] }
pub data NewExam { course: Size, exam: Exam }

pub data Run {
  trial: Size,

  // The trial goes just as the usual degree does for this many terms, so it can start from there.
  shared_terms: Size,

  // The trials that go just as this one does for the students outside their own groups.
  stands_in_for: List<Size> = [],
}

pub data Study {
  exams: List<Exam>,  // The usual ones, for each course.
  plans: List<Plan>,  // The first is the usual one.
  groups: List<Group>,

  // The usual plan, but looking at courses as early as a waiver lets anyone take them. It's for
  // finding who's held back, if any group asks that.
  watch_plan: Plan?,

  trials: List<Trial>,
  runs: List<Run>,      // One for each trial, with the fewest shared terms first.
  answers: List<Size>,  // The trial for each proposal.
}

// No proposal may make the degree impossible to finish.
pub fn Study.of(degree: Degree, proposals: [List<Change>]) -> Study {
  var layouts = Map<List<Change>, Size>()
  layouts.put([], 0)
  var plan_of_proposal = List<Size>()
  for changes in proposals {
    layout = changes.filter(each_one => each_one is not :pass(_, _))
    plan_of_proposal.push(position(edit layouts, layout))
  }

  usual = Outline.of(degree)
  versions = parallel.map(layouts.keys(), changes => Version.of(changes, usual))
  exams = degree.courses.map(course => Exam.of(course))
  var draft = Draft { usual, exams, versions }, answers = List<Size>()
  for at, changes in proposals {
    answers.push(draft.trial_for(plan_of_proposal[at], new_exams(changes, degree)))
  }

  draft.finish(answers)
}

type Draft {
  usual: Outline,
  exams: List<Exam>,
  versions: List<Version>,
  groups: Map<Group, Size> = Map(),
  trials: Map<Trial, Size> = Map(),
  runs: List<Run> = [],
}

fn Draft.trial_for(edit self, plan: Size, take new_exams: List<NewExam>) -> Size {
  everyone = position(edit @groups, Group.everyone)
  (group, plan_for_rest) =
    @narrower_group(plan, new_exams) else return @add(Trial { group: everyone, plan, new_exams })

  stand_in = @add(Trial { group: everyone, plan: plan_for_rest })
  trial = @add(Trial { group: position(edit @groups, group), plan, new_exams })
  @runs[stand_in].stands_in_for.push_unique(trial)
  trial
}

// A group, and a plan that goes the same way with the usual exams for everyone outside it.
fn Draft.narrower_group(self, plan: Size, new_exams: [NewExam]) -> (Group, Size)? {
  match new_exams {
    [new] if new.exam.highest_pass >= @exams[new.course].highest_pass => (:failed(new.course), plan)
    [] if @versions[plan].waiver is some(waiver) => (:held_back(waiver.course, waiver.need), 0)
    else => none
  }
}

fn Draft.add(edit self, trial: Trial) -> Size {
  at = position(edit @trials, trial)
  if at < @runs.size { return at }

  var shared_terms = @versions[trial.plan].shared_terms
  for new in trial.new_exams {
    shared_terms = min(shared_terms, @usual.first_terms[new.course])
  }

  @runs.push(Run { trial: at, shared_terms })
  at
}

fn Draft.watch_plan(self) -> Plan? {
  waivers = @versions.filter_map(version => version.waiver)
  if waivers.is_empty() { return none }

  var first_terms = copy @usual.first_terms
  for waiver in waivers {
    first_terms[waiver.course] = min(first_terms[waiver.course], waiver.first_term)
  }

  @versions[0].plan.looking_from(first_terms)
}

fn Draft.finish(take self, take answers: List<Size>) -> Study {
  watch_plan = @watch_plan()
  Draft { exams, versions, groups, trials, runs, .. } = take self
  var plans = List<Plan>()
  for version in take versions { plans.push(version.plan) }
  Study {
    exams,
    plans,
    groups: groups.keys(),
    watch_plan,
    trials: trials.keys(),
    runs: runs.sorted_by(run => run.shared_terms),
    answers,
  }
}

// Numbers the keys in the order that they're first seen.
fn position<K: Key + Copy + Owned>(edit seen: Map<K, Size>, key: K) -> Size {
  next = seen.size
  seen.get_or_insert(key, next)
}

// A course's last pass rate is the one that counts.
fn new_exams(changes: [Change], degree: Degree) -> List<NewExam> {
  var exams = List<NewExam>()
  for each_one in changes {
    :pass(pass_rate, course) = each_one else continue
    usual = degree.courses[course]
    exams.retain(earlier => earlier.course != course)
    if pass_rate != usual.pass_rate {
      exams.push(NewExam { course, exam: Exam.of(usual).with_rate(pass_rate) })
    }
  }

  exams
}

// What some changes make of the degree, apart from its exams.
type Version { plan: Plan, shared_terms: Size, waiver: Waiver? }

fn Version.of(changes: [Change], usual: Outline) -> Version {
  degree = change.apply(changes, usual.degree) catch _ {
    panic("a proposal leaves the degree possible")
  }

  changed = Outline.of(degree)
  Version {
    plan: Plan.of(changed),
    shared_terms: usual.terms_shared_with(changed),
    waiver: Waiver.of(changes, usual, changed),
  }
}

// A lone waived prerequisite that leaves the courses' order as it was. Nothing changes for a
// student until that prerequisite is all that keeps them from the course.
data Waiver { course: Size, need: NeedRow, first_term: u8 }

fn Waiver.of(changes: [Change], usual: Outline, changed: Outline) -> Waiver? {
  [:waive(need, course)] = changes else return none
  if changed.choices != usual.choices { return none }

  at = try usual.degree.courses[course].needs.find(need)
  Waiver { course, need: plan.need_row(at), first_term: changed.first_terms[course] }
}
