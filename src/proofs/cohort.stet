// Restates a whole cohort's tally in the words of a survey's claims.
part of cohort

proof fn a_tally_has_the_graduations(cohort: Cohort, total: Tally, study: Study) {
  require total.is_of(study, cohort.seed, cohort.horizon, 0, cohort.size)

  spec usual = Setup { outline: study.usual(), exams: study.exams }
  claim cohort.are_plain_graduations(Graduations { by_term: total.by_term }, usual)

  prove every student in 0..cohort.size {
    tally.usual_term(study, cohort.seed, student, cohort.horizon)
      == cohort.plain_term(student, usual)
  }
}

proof fn a_tally_has_the_saving(
  cohort: Cohort,
  total: Tally,
  study: Study,
  trial: Size,
  changes: [Change],
) {
  require total.is_of(study, cohort.seed, cohort.horizon, 0, cohort.size),
    study.has_exams(trial, changes)

  spec usual = Setup { outline: study.usual(), exams: study.exams }
  spec changed = Setup {
    outline: study.outline_of(trial),
    exams: exams_after(changes, study.exams),
  }

  claim cohort.is_plain_saving(total.savings[trial], usual, changed)

  prove changed.exams == with_new(study.exams, study.trials[trial].new_exams)
  prove every measure: Measure {
    every student in 0..cohort.size {
      tally.share(study, trial, measure, cohort.seed, student, cohort.horizon) == measure.share(
        cohort.plain_term(student, usual),
        cohort.plain_term(student, changed),
        cohort.horizon,
      )
    }
  }
}
