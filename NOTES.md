# Notes

## Open questions
SPEC.md is a brief, so these were decided here. The owner may want other answers.

- **Are there electives, or a choice of prerequisites?** No. A student has to pass every course in
  the file, and every prerequisite of a course. An elective slot can be listed as a course.
- **How does a student choose a load?** They fill the term's credit limit, starting with the course
  that would cost the most time to put off. Nobody studies part time, drops out or finds a class
  full, and one result says nothing about the same student's next.
- **Should students plan further ahead?** They don't. They ignore how full later terms will be, and
  break ties by the file's order. So an extra offering can make most of them later, and the order of
  the lines can move a saving by more than its margin. With 3 credits a term and 3-credit courses,
  A in spring, B in fall after A, and C in fall, "offer A in fall" costs a year, since A crowds out
  C. The alternative is for the department to give an order of study, which every change keeps.

## Rules that must always hold
1. No student takes a course before passing all of its prerequisites in an earlier term.
2. No student earns a course's credits twice, or graduates without earning them all.
3. No student takes a course in a term when it isn't taught, or goes over the term's credit limit.
4. Every student graduates in exactly the term that a plain simulation gives.
5. Changes are compared on the same random draws, so luck never passes for a saving: a change that
   changes nothing saves exactly nothing.
6. A degree with circular prerequisites is rejected.

## Other rules
- A lane counts in eight bits. So credits and credit limits are whole numbers from 0 to 255 (double
  them all for half credits), and a student is followed for 254 terms. One who hasn't graduated by
  then counts as 255, and the report says how many there were.
- A cohort has at most 4,000,000,000 students, since they're numbered in 32 bits.
- A pass rate is from 0.01% to 100%, with up to two decimal places, and is the same at each attempt.
- A degree that nobody could finish is rejected: one with no courses, or with a course that's never
  taught or is over the limit of every term when it's taught. So is a proposal that leads to one.
- Names are case-sensitive single words without `#` or `,`, and a term can't be named `needs`. A
  comma in the file counts as a space. A course or a term that's listed twice is an error.
- A line ends with LF or CR LF. Any other kind of line break is an error, even in a comment.
- A draw depends only on the seed, the student's number, the course's code and the attempt. So a
  `--try` gives just what editing the file would, and renaming a course changes its luck.
- Time counts every term of the calendar, even one in which a student takes nothing. Terms are
  called semesters when a year has two.
- A chain's length includes waiting for its courses to be taught. Equally urgent courses are chosen
  in the file's order, and one that doesn't fit is skipped for the next that does.
- Waiving a prerequisite removes that one link, so the waived course's own prerequisites no longer
  hold the later course back either, unless it lists them.
- "One more course" is the credits of the median course among those that have any. A limit that this
  would take past 255 is tried at 255.
- The two rankings leave out what saves no time, and have 10 rows unless `--top` says otherwise.
  `--try` replaces them with a ranking of all the proposals.
- `--student` counts from 1, and ignores `-n`.
