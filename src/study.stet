// Works out which simulations it takes to measure some proposals, so that they can share the work.
part proofs/study

import ./change { Change, Fact, exam_after }
import ./degree { Degree }
import ./luck { Exam, exams_of, luck_of }
import ./outline { Outline }
import ./plan { NeedRow, Plan, need_row }
import ./rules { graduation_term, is_held_back }
import ./shortcuts { is_lone_waiver, only_waives, start_alike }

// The students whom a trial's change can reach. Only they are sent through it.
pub type Audience =
  | everyone
  | failed(course: Size)                    // For an easier exam.
  | held_back(course: Size, need: NeedRow)  // For a waived prerequisite.

// One version of the degree. Its audience, plan and stand-in are positions in the study's.
pub data Trial {
  audience: Size,
  plan: Size,
  new_exams: List<NewExam> = [],

  // A trial that goes just as this one would for those outside its audience.
  stand_in: Size? = none,
}

pub data NewExam { course: Size, exam: Exam }

pub data Run {
  // The trial goes just as the usual degree does for this many terms, so it can start from there.
  shared_terms: Size,

  stands_in_for: List<Size> = [],
}

pub type Study {
  pub readonly exams: List<Exam>,  // The usual ones, for each course.
  pub readonly plans: List<Plan>,  // The first is the usual one.
  pub readonly audiences: List<Audience>,

  // The usual plan, but looking at courses as early as a waiver lets anyone take them. It's for
  // finding who's held back, if any audience asks that.
  pub readonly watch_plan: Plan?,

  pub readonly trials: List<Trial>,
  pub readonly runs: List<Run>,      // One for each trial.
  pub readonly order: List<Size>,    // The trials, with the fewest shared terms first.
  pub readonly answers: List<Size>,  // The trial for each proposal.
}
  claim are_plans(@plans, @watch_plan, @exams.size)
  claim every trial in @trials { trial.fits(@plans.size, @audiences.size, @exams.size) }
  claim @runs.size == @trials.size, every answer in @answers { answer < @trials.size }
  claim every at, trial in @trials { trial.can_start_at(@runs[at].shared_terms, @plans) }
  claim every trial in @trials {
    trial.is_covered(@trials, @audiences, @plans, @watch_plan, @exams)
  }
  claim list_their_trials(@runs, @trials, @trials.size), is_run_order(@order, @runs)

pub spec fn Study.usual(self) -> Outline { @plans[0].source.outline }

// The trial is of the degree with these changes.
pub spec fn Study.has_exams(self, trial: Size, changes: [Change]) -> Bool {
  trial < @trials.size
    and are_exams_after(with_new(@exams, @trials[trial].new_exams), changes, @exams)
}

pub spec fn Study.outline_of(self, trial: Size) -> Outline {
  require trial < @trials.size

  @plans[@trials[trial].plan].source.outline
}

// The changes that aren't to an exam.
pub fn layout_of(changes: [Change]) -> List<Change> {
  claim every degree: Degree {
    every fact: Fact {
      fact.holds_after(result, degree) == fact.holds_after(changes, degree)
    }
  } by {
    pass_rates_decide_no_fact(changes, degree, fact)
  }

  changes.filter(each_one => each_one is not :pass(_, _))
}

pub fn outline_after(changes: [Change], degree: Degree) -> Outline {
  claim shortcuts.are_versions(degree, result.degree)
  claim every fact: Fact {
    fact.holds_in(result.degree.seasons, result.degree.courses, result.degree.groups)
      == fact.holds_after(changes, degree)
  }

  claim if changes is [:waive(need, course)] { only_waives(degree, result.degree, need, course) }
  claim if changes.is_empty() {
    result == Outline.of(degree)
  } else {
    result == Outline.of(change.apply(changes, degree))
  }

  if changes.is_empty() { return Outline.of(degree) }
  Outline.of(change.apply(changes, degree) catch _ {
    panic("a proposal leaves the degree possible")
  })
}

// No proposal may make the degree impossible to finish.
pub fn Study.of(degree: Degree, proposals: [List<Change>]) -> Study {
  claim result.usual() == Outline.of(degree), result.exams == exams_of(degree)
  claim result.answers.size == proposals.size
  claim every at, changes in proposals { result.has_exams(result.answers[at], changes) }
  claim every at, changes in proposals {
    result.outline_of(result.answers[at]) == outline_after(layout_of(changes), degree)
  }

  var layouts = Numbering<List<Change>> {}, plan_of_proposal = List<Size>()
  _ = layouts.position([])
  for at, changes in proposals {
    invariant plan_of_proposal.size == at, layouts.keys.size > 0, layouts.keys[0].is_empty()
    invariant every done, plan in plan_of_proposal {
      plan < layouts.keys.size and layouts.keys[plan] == layout_of(proposals[done])
    }

    plan_of_proposal.push(layouts.position(layout_of(changes)))
  }

  usual = Outline.of(degree)
  versions = versions_of(layouts.keys, usual)
  watch_plan = watch_plan_for(versions, usual)
  var draft = Draft { usual, exams: exams_of(degree), versions, watch_plan }, answers = List<Size>()
  for at, changes in proposals {
    invariant answers.size == at
    invariant every done, answer in answers {
      answer < draft.trials.keys.size
        and draft.trials.keys[answer].plan == plan_of_proposal[done]
        and are_exams_after(
          with_new(draft.exams, draft.trials.keys[answer].new_exams),
          proposals[done],
          draft.exams,
        )
    }

    answers.push(draft.trial_for(plan_of_proposal[at], new_exams(changes, draft.exams)))
  }

  draft.finish(answers)
}

type Draft {
  usual: Outline,
  exams: List<Exam>,
  versions: List<Version>,
  watch_plan: Plan?,
  audiences: Numbering<Audience> = Numbering {},
  trials: Numbering<Trial> = Numbering {},
}
  claim are_plans(plans_of(@versions), @watch_plan, @exams.size), are_versions_of(@versions, @usual)
  claim every version in @versions { version.is_watched_by(@watch_plan) }
  claim every trial in @trials.keys {
    trial.fits(@versions.size, @audiences.keys.size, @exams.size)
  }
  claim every trial in @trials.keys {
    trial.is_covered(@trials.keys, @audiences.keys, plans_of(@versions), @watch_plan, @exams)
  }

fn Draft.trial_for(edit self, plan: Size, take new_exams: List<NewExam>) -> Size {
  proved require plan < @versions.size, every new in new_exams { new.course < @exams.size }
  claim extends(@trials.keys, old @trials.keys), result < @trials.keys.size
  claim @trials.keys[result].plan == plan, @trials.keys[result].new_exams == new_exams

  narrower = @narrower_audience(plan, new_exams)
  everyone = @audiences.position(:everyone)
  (audience, plan_for_rest) =
    narrower else return @trials.position(Trial { audience: everyone, plan, new_exams })

  stand_in = @trials.position(Trial { audience: everyone, plan: plan_for_rest })
  @trials.position(Trial { audience: @audiences.position(audience), plan, new_exams, stand_in })
}

// An audience, and a plan that goes the same way with the usual exams for everyone outside it.
fn Draft.narrower_audience(self, plan: Size, new_exams: [NewExam]) -> (Audience, Size)? {
  proved require plan < @versions.size
  claim if result is some((audience, plan_for_rest)) {
    plan_for_rest < @versions.size
      and audience.is_enough(
        plan,
        new_exams,
        plan_for_rest,
        plans_of(@versions),
        @watch_plan,
        @exams,
      )
  }

  match new_exams {
    [new] if new.exam.is_as_easy_as(@exams[new.course]) => (:failed(new.course), plan)
    [] if @versions[plan].waiver is some(waiver) =>
      (:held_back(waiver.course, need_row(waiver.position)), 0)
    else => none
  }
}

fn Draft.shared_terms(self, trial: Trial) -> Size {
  claim trial.can_start_at(result, plans_of(@versions))

  version = @versions[trial.plan]
  var shared = version.shared_terms
  for new in trial.new_exams {
    invariant shared <= version.shared_terms

    shared = min(shared, @usual.first_terms[new.course])
  }

  shared
}

fn Draft.runs(self) -> List<Run> {
  spec trials = @trials.keys
  claim result.size == trials.size, list_their_trials(result, trials, trials.size)
  claim every at, trial in trials {
    trial.can_start_at(result[at].shared_terms, plans_of(@versions))
  }

  var runs = @trials.keys.map(trial => Run { shared_terms: @shared_terms(trial) })
  for at, trial in @trials.keys {
    if trial.stand_in is some(stand_in) { runs[stand_in].stands_in_for.push(at) }
  }

  runs
}

fn run_order(runs: [Run]) -> List<Size> {
  claim is_run_order(result, runs)

  var order = List<Size>()
  for at in 0..runs.size { order.push(at) }

  order.sort_by(trial => runs[trial].shared_terms)
  order
}

fn Draft.finish(take self, take answers: List<Size>) -> Study {
  proved require every answer in answers { answer < @trials.keys.size }
  claim result.exams == @exams, result.plans == plans_of(@versions)
  claim result.trials == @trials.keys, result.answers == answers

  runs = @runs()
  order = run_order(runs)
  Draft { exams, versions, watch_plan, audiences, trials, .. } = take self
  plans = into_plans(versions)
  Study {
    exams,
    plans,
    audiences: audiences.keys,
    watch_plan,
    trials: trials.keys,
    runs,
    order,
    answers,
  }
}

fn into_plans(take versions: List<Version>) -> List<Plan> {
  claim result == plans_of(versions)

  var plans = List<Plan>()
  for version in take versions { plans.push(version.plan) }
  plans
}

// Numbers its keys in the order that they're first seen.
type Numbering<K: Key + Copy + Owned> { keys: List<K> = [], positions: Map<K, Size> = Map() }
  claim every key, at in @positions { at < @keys.size and @keys[at] == key }

fn Numbering.position(edit self, key: K) -> Size {
  claim extends(@keys, old @keys), result < @keys.size, @keys[result] == key
  claim @keys.size == max((old @keys).size, result + 1), result <= (old @keys).size

  if @positions.get(key) is some(at) { return at }
  @positions.put(key, @keys.size)
  @keys.push(key)
  @keys.size - 1
}

// A course's last pass rate is the one that counts.
fn new_exams(changes: [Change], usual: [Exam]) -> List<NewExam> {
  claim every new in result { new.course < usual.size }
  claim are_exams_after(with_new(usual, result), changes, usual)

  var exams = copy usual
  for at, each_one in changes {
    invariant are_exams_after(exams, changes[..at], usual)

    if each_one is :pass(rate, course) { exams[course] = exams[course].with_rate(rate) }
  }

  var found = List<NewExam>()
  for course, exam in exams {
    invariant every at, own in with_new(usual, found) {
      own == if at < course { exams[at] } else { usual[at] }
    }

    if exam != usual[course] { found.push(NewExam { course, exam }) }
  }

  found
}

// What some changes make of the degree, apart from its exams.
type Version { plan: Plan, shared_terms: Size, waiver: Waiver? }

fn Version.of(changes: [Change], usual: Outline) -> Version {
  claim result.plan.source.outline == outline_after(changes, usual.degree), result.is_of(usual)

  changed = outline_after(changes, usual.degree)
  Version {
    plan: Plan.of(changed),
    shared_terms: usual.terms_shared_with(changed),
    waiver: Waiver.of(changes, usual, changed),
  }
}

fn versions_of(layouts: [List<Change>], usual: Outline) -> List<Version> {
  claim result.size == layouts.size, every version in result { version.is_of(usual) }
  claim every at, version in result {
    version.plan.source.outline == outline_after(layouts[at], usual.degree)
  }

  // With `parallel.map`, a proof wouldn't know that each call had returned.
  var made = List<Version?>()
  made.grow_to(layouts.size, none)
  made.parallel_each((at, edit slot) => {
    invariant every done in 0..at {
      made[done] is some(version)
        and version.is_of(usual)
        and version.plan.source.outline == outline_after(layouts[done], usual.degree)
    }

    slot = Version.of(layouts[at], usual)
  })

  var versions = List<Version>()
  for slot in take made { versions.push(slot else panic("each version has been made")) }

  versions
}

// A lone waived prerequisite that leaves the courses' order as it was. Nothing changes for a
// student until that prerequisite is all that keeps them from the course.
data Waiver { course: Size, position: Size, first_term: u8 }

fn Waiver.of(changes: [Change], usual: Outline, changed: Outline) -> Waiver? {
  proved require if changes is [:waive(need, course)] {
    only_waives(usual.degree, changed.degree, need, course)
  }

  claim if result is some(waiver) { waiver.is_between(usual, changed) }

  [:waive(need, course)] = changes else return none
  needs = usual.degree.courses[course].needs
  if changed.lineups != usual.lineups { return none }
  if changed.degree.courses[course].needs_one_of != usual.degree.courses[course].needs_one_of {
    return none  // A waived choice is tried on everyone.
  }

  position = try needs.find(need)
  if needs[position + 1..].has(need) { return none }  // It would never be all that's lacking.
  Waiver { course, position, first_term: changed.first_terms[course] }
}

fn watch_plan_for(versions: [Version], usual: Outline) -> Plan? {
  proved require are_versions_of(versions, usual)
  claim if result is some(plan) { plan.source.outline == usual }
  claim every version in versions { version.is_watched_by(result) }

  if versions.all(version => version.waiver is none) { return none }

  var first_terms = copy usual.first_terms
  for at, version in versions {
    invariant every done in 0..at {
      if versions[done].waiver is some(own) { first_terms[own.course] <= own.first_term }
    }

    waiver = version.waiver else continue
    first_terms[waiver.course] = min(first_terms[waiver.course], waiver.first_term)
  }

  versions[0].plan.looking_from(first_terms)
}
