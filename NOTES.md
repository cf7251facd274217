# Notes

## Open questions
SPEC.md is a brief, so these were decided here. The owner may want other answers.

- **Are there electives, or a choice of prerequisites?** No. A student has to pass every course in
  the file, and every prerequisite of a course. An elective slot can be listed as a course.
- **How does a student choose a load?** They fill the term's credit limit, starting with the course
  that would cost the most time to put off. Nobody studies part time, drops out or finds a class
  full, and one result says nothing about the same student's next.

## Rules that must always hold
1. No student takes a course before passing all of its prerequisites in an earlier term.
2. No student earns a course's credits twice, or graduates without earning them all.
3. No student takes a course in a term when it isn't taught, or goes over the term's credit limit.
4. Every student graduates in exactly the term that a plain simulation gives.
5. Changes are compared on the same random draws, so luck never passes for a saving: a change that
   changes nothing saves exactly nothing.
6. A degree with circular prerequisites is rejected.
