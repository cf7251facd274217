# Reviews

## 2027-01-08, at a7d3246, after `--passed`

**No bug found.**

### What was tried
- 5,000 random commands against a separate model of the whole report, which isn't committed. They
  mixed credit, groups, choices, every kind of change, transcripts and odd names, with up to 135
  courses. All 3,367 outputs matched word for word, and both sides rejected the other 1,633.
- The 16 given cases, and both scripts in slow/.
- Odd codes, pass rates and proposals, the largest seed and `--top`, and students who never finish.
  Files that were empty, doubled, cut short, linked or not UTF-8, and a report piped back in.
- Size: 1,000 courses took at most 10 s, with or without credit and groups. Four billion students
  with credit and one `--try` took 39 s. One core gave the same report as four.
- The 95% margin, over 1,000 seeds. It held 96% of the time for 2,000 students, 95% for 100, and 91%
  for 10.

### For the owner to decide
Each of these follows README.md or NOTES.md, but could mislead or block a user. The worst is first.

1. **`needs A, B, or C` means A, and either B or C.** In a catalog, those words mean any one of the
   three. With A and D in spring, B and C in fall, and that line on D, students take 4 semesters
   where the catalog's meaning gives 2. There's no warning, and only NOTES.md mentions it. Should
   commas next to a choice be refused?
2. **Electives that credit has ruled out still decide what's urgent.** With `--passed X`, nobody can
   take Y here:

       term fall 3
       term spring 3
       group G 1 of X Y
       course A 3 100% fall spring
       course B 3 100% fall
       course X 3 100% fall spring
       course Y 3 100% spring needs A

   Yet students take A first for Y's sake, and need 3 semesters where 2 would do. The ranking then
   says that `waive A for Y` saves everyone a semester. Likewise, samples/electives.txt with
   `--passed Statistics --top 200` blames Probability, though only for 0.001. Should urgency leave
   out a group that's full on arrival?
3. **Students can't bring more electives than a group's count,** which is the open question in
   NOTES.md. samples/electives.txt with `--passed Probability --passed Statistics` exits with 1. A
   transfer student could have both, and the ticket doesn't list this among its rejections.
4. **A waiver also drops the prerequisites behind the waived course.** On samples/computing.txt,
   `waive Systems for OperatingSys` has student 1 take OperatingSys in the first term, alongside
   Programming1. It's ranked third, at 0.449 +/- 0.013, but saves 0.421 if DataStructures and
   Architecture are still needed. Only NOTES.md mentions it. Should a waiver keep those?
5. **A flaw is rejected even if credit makes it harmless.** samples/electives.txt with
   `--passed Statistics --try "require Statistics for Learning"` is called a dead end, though these
   students already meet it. samples/computing.txt with
   `--passed Systems --try "cancel Systems in spring"` exits with 1, though the ticket and README.md
   say that a change to such a course's timetable saves nothing.
6. **The margin leaves out the order of the file's lines,** as README.md warns. In 200 orders of
   samples/computing.txt, `offer Systems in fall` saved from 0.535 to 0.575. As it's written, the
   report says 0.569 +/- 0.017.

Two smaller things: a tiny loss prints as `-0.000`, and a line that ends with `needs` is accepted as
having no prerequisites.
