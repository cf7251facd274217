// Shows that sorting by counting gives each student a place of their own.
part of roster

spec fn with_term(terms: [u8], term: Int, end: Int) -> Int {
  require 0 <= end <= terms.size
  claim result >= 0, result == terms[..end].count(own => own == term)

  if end == 0 {
    0
  } else {
    with_term(terms, term, end - 1) + Int(terms[end - 1] == term)
  }
}

spec fn before_term(terms: [u8], term: Int) -> Int {
  claim result >= 0

  if term <= 0 {
    0
  } else {
    before_term(terms, term - 1) + with_term(terms, term - 1, terms.size)
  }
}

spec fn sorted_place(terms: [u8], member: Int) -> Int {
  require 0 <= member < terms.size

  before_term(terms, terms[member]) + with_term(terms, terms[member], member)
}

proof fn sorted_places_differ(terms: [u8], one: Size, other: Size) {
  require one < other < terms.size
  claim sorted_place(terms, one) != sorted_place(terms, other)

  prove every end in one + 1..terms.size + 1 {
    with_term(terms, terms[one], one) < with_term(terms, terms[one], end)
  }

  prove every end in other + 1..terms.size + 1 {
    with_term(terms, terms[other], other) < with_term(terms, terms[other], end)
  }

  lower = Int(min(terms[one], terms[other]))
  prove every term in lower + 1..256 { before_term(terms, lower + 1) <= before_term(terms, term) }
}
