// What a study promises about its shortcuts, and why that's enough.
part of study

spec fn extends<T: Exact + Equal>(longer: [T], shorter: [T]) -> Bool {
  shorter.size <= longer.size and every at, item in shorter { longer[at] == item }
}

pub spec fn with_new(exams: [Exam], new_exams: [NewExam]) -> [Exam] {
  claim result.size == exams.size

  last = new_exams.last() else return exams
  before = with_new(exams, new_exams[..new_exams.size - 1])
  if last.course < before.size { before.with_item_at(last.course, last.exam) } else { before }
}

pub spec fn are_exams_after(exams: [Exam], changes: [Change], usual: [Exam]) -> Bool {
  exams.size == usual.size
    and every course, exam in exams { exam == exam_after(changes, course, usual[course]) }
}

spec fn plans_of(versions: [Version]) -> [Plan] { versions.map(version => version.plan) }

spec fn are_plans(plans: [Plan], watch_plan: Plan?, course_count: Int) -> Bool {
  plans.size > 0
    and (every plan in plans {
      plan.course_count == course_count and plan.is_brought == plans[0].is_brought
    })
    and if watch_plan is some(plan) { plan.source.outline == plans[0].source.outline } else { true }
}

spec fn Waiver.is_between(self, usual: Outline, changed: Outline) -> Bool {
  is_lone_waiver(usual, changed, @course, @position) and @first_term == changed.first_terms[@course]
}

spec fn Version.is_of(self, usual: Outline) -> Bool {
  @plan.course_count == usual.degree.courses.size
    and @plan.is_brought == rules.on_arrival(usual.degree)
    and start_alike(usual, @plan.source.outline, @shared_terms)
    and if @waiver is some(waiver) { waiver.is_between(usual, @plan.source.outline) } else { true }
}

spec fn are_versions_of(versions: [Version], usual: Outline) -> Bool {
  versions.size > 0
    and versions[0].plan.source.outline == usual
    and every version in versions { version.is_of(usual) }
}

spec fn looks_by(watch_plan: Plan?, course: Size, term: Int) -> Bool {
  watch_plan is some(plan) and course < plan.course_count and plan.source.looks_from[course] <= term
}

spec fn Version.is_watched_by(self, watch_plan: Plan?) -> Bool {
  if @waiver is some(waiver) {
    looks_by(watch_plan, waiver.course, waiver.first_term)
  } else {
    true
  }
}

spec fn Trial.fits(self, plans: Int, audiences: Int, courses: Int) -> Bool {
  @plan < plans and @audience < audiences and every new in @new_exams { new.course < courses }
}

// Neither its plan nor its exams can have made a difference before that term.
pub spec fn Trial.can_start_at(self, term: Int, plans: [Plan]) -> Bool {
  opaque
  @plan < plans.size
    and start_alike(plans[0].source.outline, plans[@plan].source.outline, term)
    and every new in @new_exams {
      new.course < plans[0].course_count and term <= plans[0].source.outline.first_terms[new.course]
    }
}

// The trial is for everyone, or else it's for a large enough audience and has a stand-in who is.
spec fn Trial.is_covered(
  self,
  trials: [Trial],
  audiences: [Audience],
  plans: [Plan],
  watch_plan: Plan?,
  exams: [Exam],
) -> Bool {
  audience = audiences.get(@audience) else return false
  at = @stand_in else return audience is :everyone
  stand_in = trials.get(at) else return false
  audiences.get(stand_in.audience) == Audience.everyone
    and stand_in.new_exams.is_empty()
    and audience.is_enough(@plan, @new_exams, stand_in.plan, plans, watch_plan, exams)
}

spec fn Audience.is_enough(
  self,
  plan: Size,
  new_exams: [NewExam],
  plan_for_rest: Size,
  plans: [Plan],
  watch_plan: Plan?,
  exams: [Exam],
) -> Bool {
  opaque
  match self {
    :everyone => false
    :failed(course) => plan_for_rest == plan
      and course < exams.size
      and new_exams is [new]
      and new.course == course
      and new.exam.is_as_easy_as(exams[course])
    :held_back(course, need) => plan_for_rest == 0
      and new_exams.is_empty()
      and plan < plans.size
      and any position: Size {
        need_row(position) == need
          and is_lone_waiver(plans[0].source.outline, plans[plan].source.outline, course, position)
          and looks_by(watch_plan, course, plans[plan].source.outline.first_terms[course])
      }
  }
}

// Each of the trials before `end` is listed once, by its stand-in's run.
spec fn list_their_trials(runs: [Run], trials: [Trial], end: Int) -> Bool {
  end <= trials.size and every at, run in runs {
    every trial: Size {
      run.stands_in_for.count_of(trial) == Int(trial < end and trials[trial].stand_in == at)
    }
  }
}

spec fn is_run_order(order: [Size], runs: [Run]) -> Bool {
  (every trial: Size { order.count_of(trial) == Int(trial < runs.size) })
    and (every trial in order { trial < runs.size })
    and every at, trial in order {
      every earlier in 0..at {
        runs[order[earlier]].shared_terms <= runs[trial].shared_terms
      }
    }
}

// Whether a student with this luck can be left out of the audience.
pub spec fn Study.can_leave_out(self, audience: Audience, failures: [u8], horizon: Int) -> Bool {
  opaque
  match audience {
    :everyone => false
    :failed(course) => failures.get(course) == 0 or rules.is_brought(@usual().degree, course)
    :held_back(course, need) => every term in 0..horizon {
      every position: Size {
        not (need_row(position) == need
          and looks_by(@watch_plan, course, term)
          and is_held_back(@usual(), failures, term, course, position))
      }
    }
  }
}

// When a student graduates in a trial, by the plain simulation.
pub spec fn Study.term_in(self, trial: Size, seed: u64, student: Int, horizon: Size) -> Int {
  opaque

  require trial < @trials.size

  graduation_term(
    @outline_of(trial),
    luck_of(with_new(@exams, @trials[trial].new_exams), seed, student),
    horizon,
  )
}

// So an easier exam or a waiver needn't be tried on those outside its audience.
pub proof fn a_stand_in_gives_the_same_term(
  study: Study,
  at: Size,
  seed: u64,
  student: Int,
  horizon: Size,
) {
  require at < study.trials.size

  spec trial = study.trials[at]
  spec audience = study.audiences[trial.audience]
  spec failures = luck_of(study.exams, seed, student)

  require study.can_leave_out(audience, failures, horizon)

  claim trial.stand_in is some(stand_in)
    and study.term_in(at, seed, student, horizon) == study.term_in(stand_in, seed, student, horizon)

  other = trial.stand_in else 0
  prove audience.is_enough(
    trial.plan,
    trial.new_exams,
    study.trials[other].plan,
    study.plans,
    study.watch_plan,
    study.exams,
  )
  if audience is :failed(course) and rules.is_brought(study.usual().degree, course) {
    new_luck = luck_of(with_new(study.exams, trial.new_exams), seed, student)
    prove new_luck == failures.with_item_at(course, new_luck[course])
    shortcuts.luck_waits_for_its_course(
      study.outline_of(at),
      failures,
      course,
      new_luck[course],
      horizon,
    )
  } else if audience is :failed(course) {
    luck.an_easier_exam_is_failed_no_more(
      study.exams[course],
      trial.new_exams[0].exam,
      seed,
      u32(max(student, 0) % 0x1_0000_0000),
    )
    prove luck_of(with_new(study.exams, trial.new_exams), seed, student) == failures
  }

  if audience is :held_back(course, need) {
    changed = study.outline_of(at)
    prove every position: Size {
      if need_row(position) == need and is_lone_waiver(study.usual(), changed, course, position) {
        graduation_term(study.usual(), failures, horizon)
          == graduation_term(changed, failures, horizon)
      }
    } by {
      shortcuts.waivers_only_move_the_held_back(
        study.usual(),
        changed,
        course,
        position,
        failures,
        horizon,
      )
    }
  }
}

proof fn pass_rates_decide_no_fact(changes: [Change], degree: Degree, fact: Fact) {
  claim fact.holds_after(changes.filter(each_one => each_one is not :pass(_, _)), degree)
    == fact.holds_after(changes, degree)

  if changes.size > 0 {
    pass_rates_decide_no_fact(changes[..changes.size - 1], degree, fact)
  }
}
