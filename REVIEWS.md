# Reviews

## 2027-01-08, at a7d3246, after `--passed`

**No bug found.**

### What was tried
- 5,000 random commands against a separate model of the whole report, which isn't committed. They
  mixed credit, groups, choices, every kind of change, transcripts and odd names, with up to 135
  courses. All 3,367 outputs matched word for word, and both sides rejected the other 1,633.
- The 16 given cases, and both scripts in slow/.
- Odd codes, pass rates and proposals, the largest seed and `--top`, and students who never finish.
  Files that were empty, doubled, cut short, linked or not UTF-8, and a report piped back in.
- Size: 1,000 courses took at most 10 s, with or without credit and groups. Four billion students
  with credit and one `--try` took 39 s. One core gave the same report as four.
- The 95% margin, over 1,000 seeds. It held 96% of the time for 2,000 students, 95% for 100, and 91%
  for 10.

### For the owner to decide
Each of these follows README.md or NOTES.md, but could mislead or block a user. The worst is first.

1. **`needs A, B, or C` means A, and either B or C.** In a catalog, those words mean any one of the
   three. With A and D in spring, B and C in fall, and that line on D, students take 4 semesters
   where the catalog's meaning gives 2. There's no warning, and only NOTES.md mentions it. Should
   commas next to a choice be refused?
2. **Electives that credit has ruled out still decide what's urgent.** With `--passed X`, nobody can
   take Y here:

       term fall 3
       term spring 3
       group G 1 of X Y
       course A 3 100% fall spring
       course B 3 100% fall
       course X 3 100% fall spring
       course Y 3 100% spring needs A

   Yet students take A first for Y's sake, and need 3 semesters where 2 would do. The ranking then
   says that `waive A for Y` saves everyone a semester. Likewise, samples/electives.txt with
   `--passed Statistics --top 200` blames Probability, though only for 0.001. Should urgency leave
   out a group that's full on arrival?
3. **Students can't bring more electives than a group's count,** which is the open question in
   NOTES.md. samples/electives.txt with `--passed Probability --passed Statistics` exits with 1. A
   transfer student could have both, and the ticket doesn't list this among its rejections.
4. **A waiver also drops the prerequisites behind the waived course.** On samples/computing.txt,
   `waive Systems for OperatingSys` has student 1 take OperatingSys in the first term, alongside
   Programming1. It's ranked third, at 0.449 +/- 0.013, but saves 0.421 if DataStructures and
   Architecture are still needed. Only NOTES.md mentions it. Should a waiver keep those?
5. **A flaw is rejected even if credit makes it harmless.** samples/electives.txt with
   `--passed Statistics --try "require Statistics for Learning"` is called a dead end, though these
   students already meet it. samples/computing.txt with
   `--passed Systems --try "cancel Systems in spring"` exits with 1, though the ticket and README.md
   say that a change to such a course's timetable saves nothing.
6. **The margin leaves out the order of the file's lines,** as README.md warns. In 200 orders of
   samples/computing.txt, `offer Systems in fall` saved from 0.535 to 0.575. As it's written, the
   report says 0.569 +/- 0.017.

Two smaller things: a tiny loss prints as `-0.000`, and a line that ends with `needs` is accepted as
having no prerequisites.

## 2027-01-08, at 9cd181f, a second look at the same code

**No bug found.**

### What was tried
- Whether the draws are fair, which a model that shares them can't show. Ten million students in each
  of 394 random degrees were compared with exact probabilities. The histograms differed only as much
  as chance allows, and all 1,461 savings were within twice their margins, allowing for rounding.
- Whether the outputs agree with each other, in 596 degrees of up to 129 courses, with pass rates down
  to 0.01% and cohorts at the edges of blocks and batches. All 41,032 ranked changes gave the same row
  through `--try`. Spot checks agreed too: a course's three columns, a change made in the file,
  doubled credits, and the means of small cohorts' transcripts.
- A build without AVX-512 gave the same 596 reports. The build from before `--passed` gave the same
  reports for the three samples, and its times were within 2%.
- Slow shapes: a group of 980 electives, 140 groups, choices of 280 courses, twelve terms a year,
  nobody finishing, 7,200 proposals, and a circle of 100,000 courses. None took much over 4 s.
- Repeated and malformed options, arguments that aren't UTF-8, Chinese, Persian and Hindi names,
  decimal commas, a slow pipe, a folder, a closed output, and a file replaced during a run.

### For the owner to decide
These add to the six above. None breaks a written rule, but each could mislead or block a user. The
worst is first. Where a file lists no terms, begin it with `term fall 18` and `term spring 18`.

1. **Every student prefers the same electives, so a change can save time by driving them away.**

       group G 1 of Easy Hard
       course Easy 3 100% fall spring
       course Hard 3 50% fall

   Everyone takes Hard, since it's the scarcer. `offer Hard in spring` is ranked first, at 0.499, but
   it works only because nobody then takes Hard at all. In samples/electives.txt, all of the first
   1,000 students take Statistics and 103 take Probability, so `pass 10% in Probability` costs just
   0.007. Should the report warn that its figures for electives depend on this?
2. **Two courses that cause the same delay hide each other,** as a lecture and its lab would.

       course Lecture 3 100% spring
       course Lab 1 100% spring

   The report says "No one course's timetable or failures delay graduation", and suggests nothing.
   Yet `--try "offer Lecture in fall, offer Lab in fall"` saves everyone a semester. Should the
   report or README.md say that a course can matter without being ranked?
3. **A degree can be called a dead end when nobody could be locked out.**

       group Lang 2 of Es1 Es2 Fr1 Fr2
       course Es1 3 90% fall
       course Es2 3 90% fall needs Es1
       course Fr1 3 90% fall
       course Fr2 3 90% fall needs Fr1
       course Abroad 3 90% fall needs Es1 or Fr1

   Nobody can fill Lang without Es1 or Fr1. But this exits with 1, saying that "taking other
   electives can rule out" that choice. Should the rule allow for the electives' own prerequisites?
4. **An offering that's over its term's limit is ignored without a warning.**

       term fall 18
       term spring 18
       term summer 6
       course A 3 100% spring
       course B 3 100% fall
       course Placement 12 100% fall spring summer needs A

   Placement never fits in summer, so everyone waits for fall, and neither ranking shows it.
   `--try "allow 12 credits in summer"` saves them all a term. Should such an offering be pointed out?

Three smaller things:
- A `#` starts a comment even inside a word. If there's a course C, `needs C# DB` is accepted as
  `needs C`.
- A no-break space, as pasted from a web page, doesn't separate words. So the error reads
  `there's no term named "fall spring"`, for a line that looks right.
- Waiving an indirect prerequisite does nothing, and `now` calls it `not needed`, as with
  `waive Programming2 for Systems` in samples/computing.txt.
