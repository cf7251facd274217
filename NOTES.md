# Notes

## Open questions
None.

## Rules that must always hold
1. No student takes a course before meeting each of its prerequisites in an earlier term, or on
   arrival. Any one course of a choice meets it.
2. No student earns a course's credits twice, or graduates without passing every required course.
3. No student takes a course in a term when it isn't taught, or goes over the term's credit limit.
4. Every student graduates in exactly the term that a plain simulation gives.
5. Changes are compared on the same random draws, so luck never passes for a saving: a change that
   changes nothing saves exactly nothing.
6. A degree with circular prerequisites is rejected, even if a choice offers a way around the circle.
7. No student passes more of a group's electives than its count, or graduates with fewer.
8. In an accepted degree nobody is ever stuck: until they graduate, there's a course that they may
   take within the next year.
9. Nobody takes a course that they arrived with.
10. When credit on arrival fills a group, a change to its electives' timetables, pass rates or own
    prerequisites saves exactly nothing.

## Other rules
- Nobody studies part time, drops out or finds a class full, and one result says nothing about the
  same student's next.
- A lane counts in eight bits. So credits and credit limits are whole numbers from 0 to 255 (double
  them all for half credits), and a student is followed for 254 terms. One who hasn't graduated by
  then counts as 255, and the report says how many there were.
- A cohort has at most 4,000,000,000 students, since they're numbered in 32 bits.
- A pass rate is from 0.01% to 100%, with up to two decimal places, and is the same at each attempt.
- A degree that nobody could finish is rejected: one with no courses, or with a course that's never
  taught or is over the limit of every term when it's taught. So is a proposal that leads to one.
- Names are case-sensitive single words without `#` or `,`, and a term can't be named `needs`. A
  course or a term that's listed twice is an error.
- A group may share its name with a course or a term, and a group or a term may be named `or`.
- A line ends with LF or CR LF. Any other kind of line break is an error, even in a comment.
- A draw depends only on the seed, the student's number, the course's code and the attempt. So a
  `--try` gives just what editing the file would, and renaming a course changes its luck.
- Time counts every term of the calendar, even one in which a student takes nothing. Terms are
  called semesters when a year has two.
- A chain's length includes waiting for its courses to be taught. Equally urgent courses are chosen
  in the file's order, and one that doesn't fit is skipped for the next that does.
- A proposal's changes are made in order, and only the result is checked for circles and dead ends.
  But a bad count is rejected even if a later `choose` replaces it. `now` is always the file's.
- "One more course" is the credits of the median course among those that have any. A limit that this
  would take past 255 is tried at 255.
- The two rankings leave out what saves no time, and have 10 rows unless `--top` says otherwise.
  `--try` replaces them with a ranking of all the proposals.
- `--student` counts from 1, and ignores `-n`.
- A course that's named by `--passed` twice counts once. Each `--passed` names just one course.
- Credit excuses no flaw in a degree or a proposal. A circle, a dead end or a course that's never
  taught is rejected even if students bring the courses concerned.
- The ranking names a waived choice by its first written course, even one whose group is full on
  arrival. That waiver changes the later course's prerequisites, so it can still save time.
