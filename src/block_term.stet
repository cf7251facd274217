// Goes down a term's timetable, a page of offerings at a time.
part of block

// Each student goes down the timetable, and takes every course that they may and have room for.
// Returns those who took any.
inline fn Block.take_courses<credit_digits, room_digits, watches, has_groups>(
  edit self,
  season: Size,
  plan: Plan,
  edit held: [HeldBack],
  term: Term,
) -> Row {
  proved require term.plan == plan,
    term.number == @term,
    term.rows == @rows,
    plan.course_count == @course_count
  proved require season == rules.season_of(term.outline(), @term),
    are_pending(@pending, term.is_dropped, plan)
  proved require plan.most_credits < 1 << credit_digits, plan.highest_limit < 1 << room_digits
  proved require has_groups == 1 or plan.group_counts.size == 0
  spec timetable = plan.timetables[season]
  claim only_grows(old held, held)
  claim are_within(@finished, @pending, timetable.first_page, timetable.end_page)
  claim every student: Student {
    if term.suits(student) {
      term.has_rows_at(term.lineup().size, student, @rows)
        and busy_is_right(term, student, result)
        and (watches == 0 or term.has_held_at(term.lineup().size, student, held))
    }
  }

  Timetable { credit_limit, first_page, end_page } = plan.timetables[season]
  var room = [[[u64(0); 8]; room_digits]; vectors], busy = nobody
  var quotas = if has_groups == 1 { @quotas(plan) } else { List<Quota>() }
  for v in 0..vectors { room[v] = in_every_lane<room_digits>(credit_limit) }
  proof row.nobody_is_empty()
  prove every student: Student {
    if term.suits(student) {
      term.has_rows_at(0, student, @rows)
        and term.has_held_at(0, student, held)
        and term.has_quotas_at(0, student, quotas)
        and term.has_load_at(0, student, room_in(room, student.lane), busy.holds(student.lane))
    }
  } by {
    a_term_begins(term, student, room_in(room, student.lane), held)
    prove @shows_passes(term.outline(), student)
    unfold rules.load_before(term.outline(), student.failures, term.number, 0)
  }

  for at in first_page..end_page {
    invariant term.is_at(
      min(page_size * (at - first_page), term.lineup().size),
      @rows,
      room,
      quotas,
      busy,
      held,
      watches,
    )
    invariant only_grows(old held, held), keeps_empty_row(term.rows, @rows, term)
    invariant are_within(@finished, @pending, first_page, at)

    spec start = page_size * (at - first_page)
    page = plan.pages[at]
    open = @pending[at] & page.reachable(u8(@term))
    proof { unfold are_pages(plan.pages, plan.timetables, plan.source) }
    prove is_page(page, plan.source, term.lineup(), start)
    prove term.are_open(open, start) by {
      unfold is_page(page, plan.source, term.lineup(), start)
      pending_on_a_page(@pending, term.is_dropped, plan, season, at)
    }

    make_joins(page, open, edit @rows, term, proof_only(start))
    @finished[at] = offer_page<credit_digits, room_digits, watches, has_groups>(
      page,
      open,
      edit @rows,
      edit room,
      edit quotas,
      edit busy,
      edit held,
      term,
      proof_only(start),
    )
  }

  prove every student: Student {
    if term.suits(student) { busy_is_right(term, student, busy) }
  } by {
    unfold term.has_load_at(
      term.lineup().size,
      student,
      room_in(room, student.lane),
      busy.holds(student.lane),
    )
    unfold rules.load_before(term.outline(), student.failures, term.number, term.lineup().size)
  }

  busy
}

inline fn make_joins(page: Page, open: u64, edit rows: [Row], term: Term, start: ProofOnly<Int>) {
  proved require is_page(page, term.plan.source, term.lineup(), start), term.are_open(open, start)
  proved require every student: Student {
    if term.suits(student) { term.has_rows_at(start, student, rows) }
  }

  claim keeps_empty_row(old rows, rows, term)
  claim every student: Student {
    if term.suits(student) {
      term.has_rows_at(start, student, rows) and term.has_joins(open, start, student, rows)
    }
  }

  proof { unfold is_page(page, term.plan.source, term.lineup(), start) }

  for at, join in page.joins {
    invariant keeps_empty_row(old rows, rows, term)
    invariant every student: Student {
      if term.suits(student) { term.has_rows_at(start, student, rows) }
    }

    invariant every student: Student {
      every done in 0..at {
        if term.suits(student) {
          term.has_join(
            page.joins[done].row - join_row(term.plan.course_count, 0),
            open,
            start,
            student,
            rows,
          )
        }
      }
    }

    proof {
      unfold is_join(join, term.outline().degree.courses, term.lineup(), start)
    }

    spec slot = join.row - join_row(term.plan.course_count, 0)
    proof one_bit_tests(open, slot)
    if (open & join.offering) == 0 { continue }

    spec before = rows
    lacking = either_of(rows, join.needs).either(lacking_a_choice(rows, join.needs_one_of))
    rows[join.row].set(lacking)
    prove every student: Student {
      if term.suits(student) {
        term.has_rows_at(start, student, rows) and term.has_join(slot, open, start, student, rows)
      }
    } by {
      joins_leave_the_courses(term, start, student, before, rows)
      a_join_is_right(term, student, before, start, join)
    }
  }
}

inline fn either_of(rows: [Row], needs: [u32]) -> Row {
  claim every lane in 0..lanes { result.holds(lane) == lacks_any(rows, needs, lane) }

  var lacking = nobody
  for need in needs { lacking = lacking.either(rows[need]) }

  lacking
}

// Those who lack every course of some choice.
inline fn lacking_a_choice(rows: [Row], choices: [List<u32>]) -> Row {
  claim every lane in 0..lanes { result.holds(lane) == lacks_a_choice(rows, choices, lane) }

  var lacking = nobody
  for choice in choices { lacking = lacking.either(all_of(rows, choice)) }

  lacking
}

inline fn all_of(rows: [Row], options: [u32]) -> Row {
  claim every lane in 0..lanes { result.holds(lane) == lacks_all(rows, options, lane) }

  var lacking = everyone
  for option in options { lacking = lacking.both(rows[option]) }

  lacking
}

// Makes a page's open offerings, and returns those that nobody has left to pass.
inline fn offer_page<credit_digits, room_digits, watches, has_groups>(
  page: Page,
  open: u64,
  edit rows: [Row],
  edit room: [[Vector; room_digits]; vectors],
  edit quotas: [Quota],
  edit busy: Row,
  edit held: [HeldBack],
  term: Term,
  start: ProofOnly<Int>,
) -> u64 {
  proved require is_page(page, term.plan.source, term.lineup(), start), term.are_open(open, start)
  proved require has_groups == 1 or term.plan.group_counts.size == 0
  proved require term.plan.most_credits < 1 << credit_digits,
    term.is_at(start, rows, room, quotas, busy, held, watches)
  proved require every student: Student {
    if term.suits(student) { term.has_joins(open, start, student, rows) }
  }

  claim term.is_at(
    min(start + page_size, term.lineup().size),
    rows,
    room,
    quotas,
    busy,
    held,
    watches,
  )
  claim only_grows(old held, held), keeps_empty_row(old rows, rows, term), is_within(result, open)

  proof page_has_its_courses(page, term.plan.source, term.lineup(), start)
  offerings = page.offerings[..]
  var finished: u64 = 0, left = open
  spec var next = 0
  while left != 0 {
    invariant 0 <= next <= offerings.size,
      every k in 0..64 { has_bit(left, k) == (k >= next and has_bit(open, k)) }
    invariant term.is_at(start + next, rows, room, quotas, busy, held, watches)
    invariant every student: Student {
      if term.suits(student) { term.has_joins(open, start, student, rows) }
    }

    invariant only_grows(old held, held),
      keeps_empty_row(old rows, rows, term),
      is_within(finished, open)

    slot = masks.first_set_bit(left)
    offering = offerings[slot]
    prove every turn in start + next..start + slot {
      not has_bit(left, turn - start) and not term.looks_at(term.lineup()[turn])
    }

    proof all_skip(term, start + next, start + slot, rows, room, quotas, busy, held, watches)

    spec was = (rows, room, busy, held, quotas)
    is_finished = offer<credit_digits, room_digits, watches, has_groups>(
      offering,
      edit rows,
      edit room,
      edit quotas,
      edit busy,
      edit held,
    )
    prove every student: Student {
      if term.suits(student) {
        term.has_rows_at(start + slot + 1, student, rows)
          and term.has_load_at(
            start + slot + 1,
            student,
            room_in(room, student.lane),
            busy.holds(student.lane),
          )
          and term.has_quotas_at(start + slot + 1, student, quotas)
          and (watches == 0 or term.has_held_at(start + slot + 1, student, held))
      }
    } by {
      an_offering_is_right(
        term,
        student,
        was.0,
        was.4,
        room_in(was.1, student.lane),
        was.2.holds(student.lane),
        page,
        start,
        slot,
        open,
      )
      rows_move_on(term, start + slot, student, was.0, rows)
      quotas_move_on(term, start + slot, student, offering, was.4, quotas)
      if watches == 1 { held_moves_on(term, start + slot, student, was.3, held) }
    }

    proof adding_a_bit(finished, open, slot, is_finished)
    finished |= u64(is_finished) << slot
    left = masks.clear_first_set_bit(left)
    spec next = slot + 1
  }

  prove every turn in start + next..start + offerings.size {
    not has_bit(left, turn - start) and not term.looks_at(term.lineup()[turn])
  }

  proof all_skip(
    term,
    start + next,
    start + offerings.size,
    rows,
    room,
    quotas,
    busy,
    held,
    watches,
  )
  finished
}
