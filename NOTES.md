# Notes

## Rules that must always hold
Comments in src/ cite these by number.

1. No student takes a course before meeting each of its prerequisites in an earlier term, or on
   arrival. Any one course of a choice meets it.
2. No student takes a course that they've passed or arrived with, so nobody earns its credits twice.
3. No student takes a course in a term when it isn't taught, or goes over the term's credit limit.
4. Every student graduates in exactly the term that a plain simulation gives.
5. Changes are compared on the same random draws, so luck never passes for a saving. A change saves
   exactly nothing if it changes nothing, or only the timetables, pass rates or own prerequisites of
   electives whose group is filled by credit on arrival.
6. A degree with circular prerequisites is rejected, even if a choice offers a way around the circle.
7. No student graduates without passing every required course and each group's count of electives,
   or passes more of a group's electives than that count.
8. In an accepted degree nobody is ever stuck: until they graduate, there's a course that they may
   take within the next year.

## Other rules

### The degree
- Credits and credit limits are whole numbers from 0 to 255. Double them all for half credits.
- A pass rate is from 0.01% to 100%, with up to two decimal places.
- Names are case-sensitive single words, and a term can't be named `needs`. A group may share its
  name with a course or a term, and a group or a term may be named `or`. A course or a term that's
  listed twice is an error.
- A line ends with LF or CR LF. Any other kind of line break is an error, even in a comment.
- A degree that nobody could finish is rejected: one with no courses, or with a course that's never
  taught or is over the limit of every term when it's taught. Credit on arrival excuses none of
  these, nor a circle or a dead end, even if students bring the courses concerned.

### The students
- Nobody studies part time, drops out or finds a class full.
- A pass rate is the same at each attempt, and one result says nothing about the same student's next.
  A draw depends only on the seed, the student's number, the course's code and the attempt. So a
  `--try` gives just what editing the file would, and renaming a course changes its luck.
- A chain's length includes waiting for its courses to be taught. A course that doesn't fit in what's
  left of the term's limit is skipped for the next that does.
- Time counts every term of the calendar, even one in which a student takes nothing. Terms are
  called semesters when a year has two.

### The options and the report
- A course that's named by `--passed` twice counts once.
- A proposal's changes are made in order, and only the result has to be a degree that's accepted. But
  a bad count is rejected even if a later `choose` replaces it. `now` is always the file's.
- The report says how many students hadn't graduated when the simulation stopped.
- The two rankings leave out what saves no time.
- "One more course" is the credits of the median course among those that have any. A limit that this
  would take past 255 is tried at 255.
- The ranking names a waived choice by its first written course, even one whose group is full on
  arrival. That waiver changes the later course's prerequisites, so it can still save time.
