# degreepath

Sends thousands of simulated students through a degree, to find which courses and timetable choices
delay graduation most.

    stet build -o tmp/degreepath
    tmp/degreepath samples/computing.txt --top 3

```text
36 courses, 120 credits. Simulated 10,000 students with seed 1.

Time to graduate
Mean 9.88 semesters (4.94 years), median 9, 90th percentile 12.

semesters  students  so far
        7       115    1.1%  ##
        8     1,632   17.5%  #################
        9     3,965   57.1%  ########################################
       10     1,033   67.5%  ###########
       11     1,938   86.8%  ####################
       12       371   90.5%  ####
       13       601   96.5%  #######
       14       107   97.6%  ##
       15       142   99.0%  ##
  over 15        96  100.0%  #

Courses that cost the most semesters per student

course          taught       pass  timetable  failing   both    +/-
Systems         spring only   72%      0.569    0.563  0.774  0.027
DataStructures  every term    80%      0.000    0.206  0.206  0.012
Programming2    every term    82%      0.000    0.195  0.195  0.012

Changes that would save the most semesters per student

change                               now          saved    +/-  sooner  later
waive Programming1 for Programming2  needed       0.646  0.017   42.1%   0.6%
offer Systems in fall                spring only  0.569  0.017   37.9%   0.3%
waive Systems for OperatingSys       needed       0.449  0.013   37.8%   0.4%
```

- **Courses:** the semesters that would be saved if the course were taught every term (`timetable`),
  if nobody failed it (`failing`), and with `both`. They're ranked by the largest of the three, and
  the margin is that of `both`.
- **Changes:** the best of every extra offering, every move of a once-a-year course, every waived
  prerequisite or choice, halving each course's failures, and room for one more course in each term.
  `sooner` and `later` are the shares of students whose graduation moves.
- **`+/-`** is the 95% margin that comes from simulating only so many students. `-n 1000000` narrows
  it, and `--seed 2` gives other students. It's too narrow with under about 100 students, and doesn't
  allow for real students choosing their courses in another way.

The rankings have three limits:
- **Courses that cause the same delay hide each other.** If a lecture and its lab are both taught only
  in spring, offering just one in fall saves nothing, so neither is ranked. Change them together in
  one `--try`.
- **All students prefer the same electives,** so a change can save time by steering them elsewhere.
  Offering a hard elective more often makes it less urgent, and they may all take an easier one.
- **A waiver also drops what lay behind the waived course.** If C needs B and B needs A, then
  `waive B for C` lets students take C without A too. To keep it, try `waive B for C, require A for C`.

## Describing a degree

```text
term fall    18     # The terms of a year, in order, each with its credit limit.
term spring  18     # Students start in the first.

#       code   credits  pass   taught
course  CS101  4        85%    fall spring
course  MA101  3        77.5%  fall
course  CS201  4        72%    spring       needs CS101 MA101
```

**A comment** runs from a line's first `#`, which must begin the line or follow a space or a tab. So
`needs C# DB` is rejected.

**A comma counts as a space,** but a course can't have both a comma and `or` after its `needs`, since
`A, B, or C` can be read two ways. Write `A or B or C` for any one of them, or `A B or C` for A and
either of the others.

A student graduates on passing every required course, and each group's count of electives. Each term,
they fill the credit limit from the courses that they may take, starting with the most urgent: the
one that would leave the longest chain of courses if it were put off. A failed required course is
taken again.

**Nobody takes a course in a term whose limit it's over.** The report points out each such offering
in the file, whatever is brought or proposed, under the line that counts courses:

```text
Placement can't be taken in summer: it has 12 credits, and the limit is 6.
```

**An extra offering can delay students,** because they plan no further ahead than that. Take 3
credits a term and three 3-credit courses: A in spring, B in fall after A, and C in fall. Offering A
in fall too costs a year, since A then crowds out C. Ties go by the file's order, so the order of the
lines can also move a saving by more than its margin.

### Electives and choices

```text
term fall    9
term spring  9

group Stats     1 of Probability Statistics
group Advanced  2 of Databases Graphics Learning

course Algebra      3  80%  fall spring
course Probability  3  70%  fall
course Statistics   4  90%  spring
course Databases    3  91%  fall
course Graphics     3  90%  fall    needs Algebra
course Learning     3  88%  spring  needs Probability or Statistics Algebra
```

samples/electives.txt is a whole degree that uses both forms.

- **A group** says how many of its courses, its electives, a student has to pass. Its line can go
  anywhere, a course can be in only one group, and all other courses are required. A student skips
  an elective once the group's passed courses and those in the term's load reach the count. After
  failing one, they take whichever comes first. The report gives the fewest and most credits that
  the counts allow, ignoring prerequisites: here, `6 courses, 12 to 13 credits.`
- **`or`** joins its neighbors into a choice, which any one of them meets. So Learning needs Algebra,
  and either of the others. A choice's course can't be named again in the same `needs`, and no course
  can be named `or`.
- **Urgency and circles** are reckoned as if every course were required, and all of a choice needed.
  But urgency allows for [credit on arrival](#students-who-arrive-with-credit).
- **A dead end is rejected,** since filling a group must never lock a student out. Each prerequisite
  has to name a required course, an elective of the same group as the course that needs it, or so
  many electives of one group that it can't be filled without one of them. So Learning couldn't need
  Statistics alone, as a student who passed Probability would never take it.

## Trying your own changes

    tmp/degreepath samples/computing.txt --try "offer Systems in fall" \
      --try "move Systems to fall, allow 21 credits in fall"

Each `--try` is one proposal, with commas between changes that are made together:

    offer COURSE in TERM       waive COURSE for COURSE      allow N credits in TERM
    cancel COURSE in TERM      require COURSE for COURSE    pass N% in COURSE
    move COURSE to TERM        choose N from GROUP

`choose` sets a group's count, and is only tried if you ask. Given a course that's in a choice,
`waive` removes the whole choice, and `require` replaces it with that course alone.

To see why a change helps, follow one student with it and without it:

    tmp/degreepath samples/computing.txt --student 1 --try "offer Systems in fall"

The exit code is 1 if the degree, a proposal or a `--passed` is rejected, 2 for a bad option or a file
that can't be read, and 3 if the report couldn't be written.

## Students who arrive with credit

    tmp/degreepath samples/computing.txt --passed Calculus1 --passed Programming1

Every student has then passed those courses before the first term: in the report, on both sides of
every comparison, and with `--student`. The output begins:

```text
Students arrive with 8 credits: Programming1, Calculus1.

36 courses, 120 credits. Simulated 10,000 students with seed 1.
```

- The courses meet prerequisites at once, count toward graduation and a transcript's `earned`, and use
  none of a term's limit. Students still start in the year's first term, with the same luck.
- Credit covers only the courses named. A student who brings Calculus2 alone may go on to what needs
  it, but must still pass Calculus1.
- Urgency leaves out these courses and the prerequisites that they meet, whole choices included. So a
  change to such a course's timetable, pass rate or prerequisites saves nothing.
- If the credit fills a group, urgency leaves out all of its electives too, and the same changes to
  them save nothing. One that isn't brought still meets no prerequisite. Each side of a comparison
  goes by its own counts, so `choose` can open or fill a group. Filling one later changes no urgency.
- An unknown code is rejected. So is a degree or a proposal that leaves these students nothing to
  take, or in which they bring more of a group's electives than its count, even if a `choose` lowered
  it. **If they've passed more of a group than that, name only the electives that count.**

## Speed

Each SIMD lane is one bit wide and follows one student, 1,024 at a time on each core
(src/block.stet). On four shared cores with AVX-512, the whole report takes:

| degree                | students  | time   | memory |
|-|-|-|-|
| samples/computing.txt | 10,000    | 0.01 s | 4 MB   |
| samples/computing.txt | 5,000,000 | 0.5 s  | 5 MB   |
| samples/sixty.txt     | 1,000,000 | 0.7 s  | 10 MB  |

samples/electives.txt takes between two and three times as long as samples/computing.txt.

AVX2 takes about twice as long. Time grows with about the square of the number of courses: for
10,000 students and eight levels of prerequisites, 300 courses take 1 s, and 1,000 take 9 s. It also
grows with the square of the number of prerequisites, and up to the cube of the terms in a year. So
200 courses that each list all before them take 27 s, and 40 courses in a year of 365 terms, 36 s.

Every student counts toward every change. What's skipped is work whose result is already known
(src/study.stet and src/tally.stet):
- A change is simulated from the first term that it can affect.
- An easier exam is only tried on the students who failed it.
- A waived prerequisite is only tried on those it held back, unless it's a choice or it changes
  what's most urgent.

## What's proved and what's tested

The proofs compare the real code with a plain simulation (src/rules.stet), which follows one student
at a time and skips nothing. They cover every accepted degree, proposal and credit on arrival, with
any seed and number of students. Both simulations stop after 254 terms, and count a student who
hasn't graduated by then as taking 255. The claims to read first are on `Cohort.survey` and
`Cohort.transcript`, in src/cohort.stet.

**Proved**
- Every student takes the same courses each term as in the plain simulation, and graduates in the
  same term. A transcript has just those courses and their results.
- Nobody takes a course before meeting each prerequisite, in an earlier term or on arrival.
- Nobody takes a course again after passing it, takes one when it isn't taught, or goes over a term's
  credit limit.
- Nobody graduates with a required course missing.
- Nobody passes more of a group's electives than its count, or graduates with fewer.
- Students start with just the courses that they bring, with or without changes, and never take one
  of those. Nobody has graduated on arrival.
- Nobody takes an elective of a group that their credit fills.
- Nobody is stuck: until they graduate, they take a course within the next year.
- No degree with circular prerequisites or a dead end is simulated, with or without changes.
- The number who graduate in each term, and the total terms that each change saves, are exactly the
  plain simulation's. Every student is counted once, despite the three shortcuts under Speed and the
  sharing of work among cores.
- A proposal changes just the timetable, limits, prerequisites, counts and pass rates that it asks
  to. Where two of its changes disagree, the later one wins.
- A student has the same random draws with a change as without it. Two identical versions of a degree
  give each student the same graduation term.
- A draw passes an exam just when it falls below the pass rate. So raising a course's pass rate never
  makes a student fail it more often. It can still delay their graduation, by changing what they take
  next.
- The ranking of courses lists one only if its `timetable`, `failing` or `both` saves time. It leaves
  such a course out only when its rows are full of others that cost at least as much.
- The list of changes to try has a higher limit for every term whose limit is under 255, if any
  course has credits.

**Where the proofs stop.** They start once the input has been read, and end before the totals are
turned into a report. The plain simulation also takes two things from the real code, so these are
only tested:
- Which courses are the most urgent, including that urgency leaves out credit on arrival and the
  groups that it fills. It's proved only that students consider each course that's taught and fits
  the term's limit, once each term.
- That the draws are evenly spread and independent.

**Also only tested,** on random degrees and on ones worked out by hand
- Reading the file, the options and the proposals, and handing the simulation the seed, student and
  credit that were asked for.
- That a sound degree or proposal is accepted, and the message and exit code when one is rejected.
- That changes which undo each other, or ask for what's already so, move no student.
- That a change to a course which students bring, or whose group their credit fills, saves nothing.
- The rest of which changes are tried, the order of both rankings, and that each saving is shown
  beside the right change or course.
- The means, percentiles and margins, the credit totals, and the report's words, such as whether a
  transcript says "graduates".
- That graduation terms and savings match a second plain simulation (src/model.tests), which works
  out for itself what's most urgent.
- That the vector instructions give the same reports for the samples as one lane at a time does
  (test/run.sh, on an optimized build). test/large.sh checks the report for a million students,
  `slow/huge.sh tmp/degreepath` tries ten million, and `slow/load.sh tmp/degreepath` checks the
  reports for the last two rows of the table above.

**Checked at run time.** The proofs are about runs that finish, and don't show that every run does.
Indexes, sizes and sums that aren't proved to be in range are checked as the program runs, and one
that's out of range would stop it with no report.
