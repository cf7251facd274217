// Keeps a batch of students' exam results, so that any of them can be put in a block together
// without drawing again.
import ./block { Block, Horizon, Student }
import ./counting_sort
import ./luck { Exam, Students, luck_of }
import ./outline { Outline }
import ./plan { Plan }
import ./row { Counts, Row, lanes }
import ./rules { graduation_term }
import ./sheet { Field, Member, MemberCount, Sheet, term_field }

// Each student has a record of a few words. It holds their usual graduation term, and how often
// they fail each course, in no more bits than the batch needs.
pub type Roster {
  pub readonly first_student: u32,
  pub readonly size: MemberCount,
  pub readonly is_brought: List<Bool>,  // For each course.
  failure_fields: List<Field>,
  records: Sheet,
  picked: Sheet,  // Has room for one block.

  // What each member's record says.
  pub readonly luck: ProofOnly<List<List<u8>>>,
  pub readonly terms: ProofOnly<List<u8>>,
}
  claim @luck.size == @size, @terms.size == @size, @picked.columns.size == @records.columns.size
  claim every member in 0..@size {
    @records.has_luck(:in_pairs, member, @failure_fields, @luck[member])
  }
  claim every member in 0..@size {
    @records.has_number(:in_pairs, member, term_field, @terms[member])
  }

// Draws every exam, and uses `scratch` to send the students through the usual plan.
pub simd fn Roster.new(
  first_student: u32,
  size: MemberCount,
  seed: u64,
  exams: [Exam],
  usual: Plan,
  horizon: Horizon,
  edit scratch: Block,
) -> Roster {
  require usual.course_count == exams.size
  claim result.first_student == first_student, result.size == size
  claim every member in 0..size {
    result.luck[member] == luck_of(exams, seed, first_student + member)
      and result.terms[member]
        == graduation_term(usual.source.outline, result.luck[member], horizon)
  }

  spec luck = range_list(0, size).map(member => luck_of(exams, seed, first_student + member))
  spec terms = luck.map(failures => u8(graduation_term(usual.source.outline, failures, horizon)))
  var records = Sheet.new()
  failure_fields = records.draw(first_student, size, seed, exams)
  for at in 0..size.ceil_div(lanes) {
    invariant every member in 0..size {
      records.has_luck(:in_lines, member, failure_fields, luck[member])
    }

    // The blocks so far have their graduation terms on record.
    invariant every member in 0..min(at * lanes, size) {
      records.has_number(:in_lines, member, term_field, terms[member])
    }

    (start, count) = (at * lanes, min(size - at * lanes, lanes))
    records.enroll(start, count, failure_fields, usual.is_brought, edit scratch)
    spec enrolled = scratch
    found = scratch.graduation_terms(usual, horizon)
    prove every member in start..start + count {
      found.number(member - start) == terms[member]
    } by {
      prove enrolled.follows(usual.source.outline, Student {
        lane: member - start,
        failures: luck[member],
      })
    }

    records.put(start, term_field, found)

    prove every member in 0..start + count {
      records.has_number(:in_lines, member, term_field, terms[member])
    } by {
      if member >= start { row.has_all_its_digits(found, member - start) }
    }
  }

  records.transpose()
  prove every member in 0..size {
    records.has_luck(:in_pairs, member, failure_fields, luck[member])
  }

  Roster {
    first_student,
    size,
    is_brought: usual.is_brought,
    failure_fields,
    records,
    picked: records.blank_block(),
    luck: proof_only(luck),
    terms: proof_only(terms),
  }
}

// How many usually graduate in each term, and everyone in that order.
pub fn Roster.by_term(self) -> ([Int; 256], List<Member>) {
  claim every term in 0..256 { result.0[term] == @terms.count(own => own == term) }
  claim counting_sort.lists_each_once(result.1, @size)

  terms = @records.terms(@size)
  prove every member, term in terms { term == @terms[member] }

  counting_sort.sort(terms)
}

// Starts the block again with these students in its first lanes. Returns their usual terms,
// and anything in the other lanes.
pub simd fn Roster.enroll(edit self, members: [Member], edit students: Block) -> Counts {
  require members.size <= lanes
  claim students.term == 0
  claim every lane, member in members {
    if member < @size { result.number(lane) == @terms[member] }
  }

  claim every outline: Outline {
    every lane, member in members {
      if member < @size
          and outline.degree.courses.size == @luck[member].size
          and rules.on_arrival(outline.degree) == @is_brought {
        students.follows(outline, Student { lane, failures: @luck[member] })
      }
    }
  }

  @picked.pick(members, @records)
  prove every lane, member in members {
    if member < @size {
      @picked.has_luck(:in_lines, lane, @failure_fields, @luck[member])
    }
  }

  @picked.enroll(0, members.size, @failure_fields, @is_brought, edit students)
  var terms = Counts {}
  for place in 0..8 {
    invariant every done in 0..place {
      every lane in 0..lanes {
        terms.digits[done].holds(lane) == @picked.bit(:in_lines, lane, done)
      }
    }

    terms.digits[place] = @picked.get(0, term_field.first_bit + place)
  }

  prove every lane, member in members {
    if member < @size { terms.number(lane) == @terms[member] }
  } by {
    prove every place in 0..8 {
      terms.digits[place].holds(lane) == has_bit(@terms[member], place)
    }

    row.bits_add_up(@terms[member])
  }

  terms
}

pub simd fn Roster.students(self, members: [Member]) -> Students {
  require members.size <= lanes
  claim every lane, member in members {
    result.present.holds(lane) and result.numbers[lane] == @first_student + member
  }

  var numbers = [u32(0); lanes]
  for lane, member in members { numbers[lane] = @first_student + member }
  Students { present: Row.first(members.size), numbers }
}
