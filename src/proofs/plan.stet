// What it means for a plan to stand for its outline, and the lemmas that show that it does.
part of plan

// Each season has its own limit, and enough pages of its own.
pub spec fn are_timetables(
  timetables: [Timetable],
  page_count: Int,
  outline: Outline,
  unit: u8,
) -> Bool {
  unit > 0 and timetables.size <= outline.lineups.size and every season, timetable in timetables {
    timetable.credit_limit == outline.degree.seasons[season].credit_limit / unit
      and timetable.end_page
        == timetable.first_page + (outline.lineups[season].size + page_size - 1) / page_size
      and timetable.end_page <= page_count
      and every earlier in 0..season { timetables[earlier].end_page <= timetable.first_page }
  }
}

pub spec fn are_pages(pages: [Page], timetables: [Timetable], source: Source) -> Bool {
  opaque
  timetables.size <= source.outline.lineups.size and every season, timetable in timetables {
    every at in timetable.first_page..timetable.end_page {
      at < pages.size
        and is_page(
          pages[at],
          source,
          source.outline.lineups[season],
          page_size * (at - timetable.first_page),
        )
    }
  }
}

// The page has the lineup from turn `start` on.
pub spec fn is_page(page: Page, source: Source, lineup: [Size], start: Int) -> Bool {
  opaque
  courses = source.outline.degree.courses
  0 <= start
    and page.offerings.size == min(page_size, lineup.size - start)
    and (every slot, offering in page.offerings {
      course = lineup[start + slot]
      course < courses.size
        and offering.first_row == rows_per_course * course
        and offering.credits == courses[course].credits / source.unit
        and offering.is_in(courses[course].group)
        and page.first_terms[slot] == source.looks_from[course]
        and are_need_rows(offering.needs, courses, lineup, start, slot)
        and (not is_joined(courses, lineup, start + slot)
          or any join in page.joins { join.row == join_row(courses.size, slot) })
    })
    and every join in page.joins { is_join(join, courses, lineup, start) }
}

pub spec fn Offering.is_in(self, group: Size?) -> Bool {
  if @group is some(own) { group is some(other) and other == own } else { group is none }
}

pub spec fn join_row(course_count: Int, slot: Int) -> Int {
  rows_per_course * course_count + 1 + slot
}

pub spec fn needs_at(courses: [Course], lineup: [Size], turn: Int) -> [Size] {
  if 0 <= turn < lineup.size and lineup[turn] < courses.size {
    courses[lineup[turn]].needs
  } else {
    []
  }
}

pub spec fn needs_one_of_at(courses: [Course], lineup: [Size], turn: Int) -> [Choice] {
  if 0 <= turn < lineup.size and lineup[turn] < courses.size {
    courses[lineup[turn]].needs_one_of
  } else {
    []
  }
}

pub spec fn is_joined(courses: [Course], lineup: [Size], turn: Int) -> Bool {
  needs_at(courses, lineup, turn).size > 3 or needs_one_of_at(courses, lineup, turn).size > 0
}

pub spec fn are_need_rows(
  rows: [u32; 3],
  courses: [Course],
  lineup: [Size],
  start: Int,
  slot: Int,
) -> Bool {
  opaque
  needs = needs_at(courses, lineup, start + slot)
  every at in 0..3 {
    rows[at]
      == if at == 2 and is_joined(courses, lineup, start + slot) {
        join_row(courses.size, slot)
      } else if at >= needs.size {
        rows_per_course * courses.size
      } else {
        lacking_row(needs[at], lineup, start + slot)
      }
  }
}

pub spec fn is_join(join: Join, courses: [Course], lineup: [Size], start: Int) -> Bool {
  opaque
  slot = join.row - join_row(courses.size, 0)
  needs = needs_at(courses, lineup, start + slot)
  0 <= slot < page_size
    and join.offering == u64(1) << slot
    and are_choice_rows(
      join.needs_one_of,
      needs_one_of_at(courses, lineup, start + slot),
      lineup,
      start,
    )
    and join.needs.size == max(needs.size - 2, 0)
    and every at, row in join.needs { row == lacking_row(needs[at + 2], lineup, start) }
}

pub spec fn are_choice_rows(
  rows: [List<u32>],
  needs_one_of: [Choice],
  lineup: [Size],
  turn: Int,
) -> Bool {
  opaque
  rows.size == needs_one_of.size and every at, own in rows {
    own.size == needs_one_of[at].size
      and every index, row in own { row == lacking_row(needs_one_of[at][index], lineup, turn) }
  }
}

pub spec fn lacking_row(course: Size, lineup: [Size], turn: Int) -> Int {
  rows_per_course * course + if turn_of(lineup, course) < turn { to_pass_before } else { to_pass }
}

// Whether that season offers the course, and does so at that place.
pub spec fn is_place(
  place: Int,
  course: Size,
  season: Int,
  timetables: [Timetable],
  outline: Outline,
) -> Bool {
  0 <= season < min(timetables.size, outline.lineups.size)
    and turn_of(outline.lineups[season], course) < outline.lineups[season].size
    and place
      == page_size * timetables[season].first_page + turn_of(outline.lineups[season], course)
}

// These are the places of all of a course's offerings, and of no others.
pub spec fn are_places_of(
  course: Size,
  places: [u32],
  timetables: [Timetable],
  outline: Outline,
) -> Bool {
  opaque
  places.size == outline.lineups.size and every season, place in places {
    if turn_of(outline.lineups[season], course) < outline.lineups[season].size {
      is_place(place, course, season, timetables, outline)
    } else {
      any other in 0..places.size { is_place(place, course, other, timetables, outline) }
    }
  }
}

pub spec fn are_places(places: [u32], timetables: [Timetable], outline: Outline) -> Bool {
  opaque
  year = timetables.size
  every course in 0..outline.degree.courses.size {
    course * year + year <= places.size
      and are_places_of(course, places[course * year..course * year + year], timetables, outline)
  }
}

spec fn are_turns(turns: [Int], outline: Outline, season: Size) -> Bool {
  season < outline.lineups.size
    and turns.size == outline.degree.courses.size
    and every course, turn in turns { turn == turn_of(outline.lineups[season], course) }
}

spec fn is_brought_forward(page: Page, was: Page, first_terms: [u8]) -> Bool {
  page.offerings == was.offerings
    and page.joins == was.joins
    and every slot, offering in page.offerings {
      course = Int(offering.first_row) / rows_per_course
      slot < page_size
        and course < first_terms.size
        and page.first_terms[slot] == min(was.first_terms[slot], first_terms[course])
    }
}

spec fn divides(unit: Int, number: Int) -> Bool {
  if unit == 0 { number == 0 } else { number % unit == 0 }
}

pub proof fn page_has_its_courses(page: Page, source: Source, lineup: [Size], start: Int) {
  require is_page(page, source, lineup, start)
  claim start >= 0, page.offerings.size == min(page_size, lineup.size - start)
  claim every slot, offering in page.offerings {
    course = lineup[start + slot]
    course < source.outline.degree.courses.size
      and offering.first_row == rows_per_course * course
      and offering.credits == source.outline.degree.courses[course].credits / source.unit
      and offering.is_in(source.outline.degree.courses[course].group)
  }
}
