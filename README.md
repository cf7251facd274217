# degreepath

degreepath is a command for a university department that wants to know why its students graduate
late. You might suspect, say, that one course taught only in spring is costing them a year.

You supply a text file with the degree's terms and their credit limits, and each course's credits,
pass rate, prerequisites and the terms when it's taught. The program sends thousands of simulated
students through that degree. It reports how long they take, which courses delay them most, and which
changes would save the most time.

## A first report

From the top of this project, build the program and run it on a sample degree:

    stet build -o tmp/degreepath
    tmp/degreepath samples/computing.txt --top 3

```text
36 courses, 120 credits. Simulated 10,000 students with seed 1.

Time to graduate
Mean 9.88 semesters (4.94 years), median 9, 90th percentile 12.

semesters  students  so far
        7       115    1.1%  ##
        8     1,632   17.5%  #################
        9     3,965   57.1%  ########################################
       10     1,033   67.5%  ###########
       11     1,938   86.8%  ####################
       12       371   90.5%  ####
       13       601   96.5%  #######
       14       107   97.6%  ##
       15       142   99.0%  ##
  over 15        96  100.0%  #

Courses that cost the most semesters per student

course          taught       pass  timetable  failing   both    +/-
Systems         spring only   72%      0.569    0.563  0.774  0.027
DataStructures  every term    80%      0.000    0.206  0.206  0.012
Programming2    every term    82%      0.000    0.195  0.195  0.012

Changes that would save the most semesters per student

change                               now          saved    +/-  sooner  later
waive Programming1 for Programming2  needed       0.646  0.017   42.1%   0.6%
offer Systems in fall                spring only  0.569  0.017   37.9%   0.3%
waive Systems for OperatingSys       needed       0.449  0.013   37.8%   0.4%
```

Here Systems costs the most time. Teaching it in fall too would save the average student 0.569
semesters, and 37.9% of them would graduate sooner.

- **The ranking of courses** gives the semesters that would be saved if a course were taught every
  term (`timetable`), if nobody failed it (`failing`), and with `both`. It goes by the largest of the
  three, and its margin is that of `both`.
- **The ranking of changes** has the best of those that the program tries by itself. It tries every
  extra offering, moving each once-a-year course, waiving each prerequisite, halving each course's
  failures, and making room for one more course in each term. `sooner` and `later` are the shares of
  students whose graduation moves.
- **`+/-`** is the 95% margin that comes from simulating only so many students. It's too narrow with
  under about 100 students, and doesn't allow for real students picking their courses in another way.

## Describing your degree

A degree's file has a line for each term of the year, and one for each course:

```text
term fall    18     # The terms of a year, in order, each with its credit limit.
term spring  18     # Students start in the first.

#       code   credits  pass   taught
course  CS101  4        85%    fall spring
course  MA101  3        77.5%  fall
course  CS201  4        72%    spring       needs CS101 MA101
```

A comment runs from a line's first `#`, which must begin the line or follow a space or a tab. So
`needs C# DB` is rejected. So is a degree whose prerequisites go around in a circle.

### Electives and choices

A degree can also let students pass just some of a list of courses, and can accept any one of several
courses as a prerequisite. This one does both, and so does the whole degree in samples/electives.txt.

```text
term fall    9
term spring  9

group Stats     1 of Probability Statistics
group Advanced  2 of Databases Graphics Learning

course Algebra      3  80%  fall spring
course Probability  3  70%  fall
course Statistics   4  90%  spring
course Databases    3  91%  fall
course Graphics     3  90%  fall    needs Algebra
course Learning     3  88%  spring  needs Probability or Statistics Algebra
```

- **A group** says how many of its courses, its **electives**, a student has to pass. Its line can go
  anywhere, a course can be in only one group, and all other courses are required. The report gives
  the fewest and most credits that the counts allow, ignoring prerequisites. Here it says
  `6 courses, 12 to 13 credits.`
- **A choice** is a prerequisite that any one of its courses meets, and `or` joins its neighbors into
  one. So Learning needs Algebra, and either of the others. A choice's course can't be named again in
  the same `needs`, and no course can be named `or`. The ranking tries waiving each choice as a whole.
- **A comma counts as a space** anywhere in the file. But a course can't have both a comma and `or`
  after its `needs`, since `A, B, or C` can be read two ways. Write `A or B or C` for any one of them,
  or `A B or C` for A and either of the others.
- **A circle is rejected** even if it goes through an elective, or through just one course of a choice.
- **A dead end is rejected,** since filling a group must never lock a student out. Each prerequisite
  has to name a required course, an elective of the same group as the course that needs it, or so
  many electives of one group that it can't be filled without one of them. So Learning couldn't need
  Statistics alone, as a student who passed Probability would never take it.

## How the students behave

A student graduates on passing every required course, and each group's count of electives. Each term,
they fill the credit limit from the courses that they may take, starting with the most **urgent**: the
one that would leave the longest chain of courses if it were put off. Chains are reckoned as if every
course were required, and all of a choice needed, though they allow for any
[credit that students arrive with](#students-who-arrive-with-credit). Ties go by the file's order, so
the order of the lines can move a saving by more than its margin.

A failed required course is taken again. After failing an elective, a student takes whichever of its
group comes first. They skip an elective once the group's passed courses and those in the term's load
reach the count.

Nobody takes a course in a term whose limit it's over. Under the line that counts courses, the report
points out each such offering in the file, whatever changes you try or credit students arrive with:

```text
Placement can't be taken in summer: it has 12 credits, and the limit is 6.
```

A student is followed for 254 terms. One who hasn't graduated by then counts as taking 255.

## Options

The command is `degreepath [options] FILE`.

| Option | What it does |
|-|-|
| `-n N`, `--students N` | Simulates N students, from 1 to 4,000,000,000. The default is 10,000, and more narrow the margin. |
| `--seed N` | Gives the students other luck. The default is 1. |
| `--top N` | Shows up to N rows in each of the two rankings. The default is 10, and the least is 1. |
| `--try CHANGES` | Measures [changes of your own](#trying-your-own-changes), in place of the two rankings. It can be repeated. |
| `--student N` | Shows one student's transcript, term by term, in place of the report. It counts from 1, and ignores `-n`. |
| `--passed CODE` | Has every student [arrive with credit](#students-who-arrive-with-credit) for one course. It can be repeated. |
| `-h`, `--help` | Lists these options. |

The exit code is 1 if the degree, a proposal or a `--passed` is rejected, 2 for a bad option or a file
that can't be read, and 3 if the report couldn't be written.

### Trying your own changes

Each `--try` is one proposal, with commas between changes that are made together. The report ranks
all of the proposals.

    tmp/degreepath samples/computing.txt --try "offer Systems in fall" \
      --try "move Systems to fall, allow 21 credits in fall"

A change has one of these forms:

    offer COURSE in TERM       waive COURSE for COURSE      allow N credits in TERM
    cancel COURSE in TERM      require COURSE for COURSE    pass N% in COURSE
    move COURSE to TERM        choose N from GROUP

`choose` sets a group's count, and is only tried if you ask. Given a course that's in a choice,
`waive` removes the whole choice, and `require` replaces it with that course alone.

To see why a change helps, follow one student with it and without it:

    tmp/degreepath samples/computing.txt --student 1 --try "offer Systems in fall"

### Students who arrive with credit

Use `--passed` to name each course that the students bring with them:

    tmp/degreepath samples/computing.txt --passed Calculus1 --passed Programming1

Every student has then passed those courses before the first term: in the report, on both sides of
every comparison, and with `--student`. The output begins:

```text
Students arrive with 8 credits: Programming1, Calculus1.

36 courses, 120 credits. Simulated 10,000 students with seed 1.
```

- The courses meet prerequisites at once, count toward graduation and a transcript's `earned`, and use
  none of a term's limit. Students still start in the year's first term, with the same luck.
- Credit covers only the courses named. A student who brings Calculus2 alone may go on to what needs
  it, but must still pass Calculus1.
- Urgency leaves out these courses and the prerequisites that they meet, whole choices included. So a
  change to such a course's timetable, pass rate or prerequisites saves nothing.
- If the credit fills a group, urgency leaves out all of its electives too, and the same changes to
  them save nothing. One that isn't brought still meets no prerequisite. Each side of a comparison
  goes by its own counts, so `choose` can open or fill a group. Filling one later changes no urgency.
- An unknown code is rejected. So is a degree or a proposal that leaves these students nothing to
  take, or in which they bring more of a group's electives than its count, even if a `choose` lowered
  it. **If they've passed more of a group than that, name only the electives that count.**

## Where the rankings can mislead

- **Courses that cause the same delay hide each other.** If a lecture and its lab are both taught only
  in spring, offering just one in fall saves nothing, so neither is ranked. Change them together in
  one `--try`.
- **All students prefer the same electives,** so a change can save time by steering them elsewhere.
  Offering a hard elective more often makes it less urgent, and they may all take an easier one.
- **A waiver also drops what lay behind the waived course.** If C needs B and B needs A, then
  `waive B for C` lets students take C without A too. To keep it, try `waive B for C, require A for C`.
- **An extra offering can delay students,** because they plan no further ahead than what's most
  urgent. Take 3 credits a term and three 3-credit courses: A in spring, B in fall after A, and C in
  fall. Offering A in fall too costs a year, since A then crowds out C.

## Speed

Each SIMD lane is one bit wide and follows one student, 1,024 at a time on each core
(src/block.stet). On four shared cores with AVX-512, the whole report takes:

| degree                | students  | time   | memory |
|-|-|-|-|
| samples/computing.txt | 10,000    | 0.01 s | 4 MB   |
| samples/computing.txt | 5,000,000 | 0.5 s  | 5 MB   |
| samples/sixty.txt     | 1,000,000 | 0.7 s  | 10 MB  |

samples/electives.txt takes between two and three times as long as samples/computing.txt.

AVX2 takes about twice as long. Time grows with about the square of the number of courses: for
10,000 students and eight levels of prerequisites, 300 courses take 1 s, and 1,000 take 9 s. It also
grows with the square of the number of prerequisites, and up to the cube of the terms in a year. So
200 courses that each list all before them take 27 s, and 40 courses in a year of 365 terms, 36 s.

Every student counts toward every change. What's skipped is work whose result is already known
(src/study.stet and src/tally.stet):
- A change is simulated from the first term that it can affect.
- An easier exam is only tried on the students who failed it.
- A waived prerequisite is only tried on those it held back, unless it's a choice or it changes
  what's most urgent.

## What's proved and what's tested

The proofs compare the real code with a plain simulation (src/rules.stet), which follows one student
at a time, skips nothing, and also stops after 254 terms. They cover every accepted degree, proposal
and credit on arrival, with any seed and number of students. They start once the input has been read,
and end before the totals are turned into a report. The claims to read first are on `Cohort.survey`
and `Cohort.transcript`, in src/cohort.stet.

### Proved

- **The results are exactly the plain simulation's.** That goes for each student's courses and results
  in each term, which are what a transcript has, for the number who graduate in each term, and for the
  total terms that each change saves. Every student is counted once, despite the three shortcuts under
  Speed and the sharing of work among cores.
- **Students take only what they may.** Nobody takes a course before meeting each prerequisite, in an
  earlier term or on arrival. Nobody takes one that they've passed or brought, one that isn't taught
  that term, or an elective of a group that their credit fills. Nobody goes over a term's credit limit.
- **Students earn their degree.** They start with just the courses that they bring, with or without
  changes, and nobody has graduated on arrival. A graduate has passed every required course and each
  group's count, and nobody passes more of a group than that.
- **Nobody is stuck.** Until they graduate, they take a course within the next year. No degree with
  circular prerequisites or a dead end is simulated, with or without changes.
- **A comparison is fair.** A proposal changes just the timetable, limits, prerequisites, counts and
  pass rates that it asks to, and where two of its changes disagree, the later one wins. A student has
  the same random draws with it as without it, so two identical versions of a degree give them the
  same graduation term.
- **A draw passes an exam just when it falls below the pass rate.** So raising a course's pass rate
  never makes a student fail it more often. It can still delay their graduation, by changing what they
  take next.
- **The ranking of courses hides no saving that was measured.** It lists a course only if its
  `timetable`, `failing` or `both` saves time, and leaves such a course out only when its rows are
  full of others that cost at least as much.
- **A higher credit limit is among the changes to try** for every term whose limit is under 255, if any
  course has credits.

The proofs are about runs that finish, and don't show that every run does. Indexes, sizes and sums
that aren't proved to be in range are checked as the program runs, and one that's out of range would
stop it with no report.

### Only tested

The rest is tested, on random degrees and on ones worked out by hand.

- **Which courses are the most urgent** is something that the plain simulation takes from the real
  code. That includes leaving out credit on arrival and the groups that it fills. It's proved only
  that students consider each course that's taught and fits the term's limit, once each term. The
  tests compare graduation terms and savings with a second plain simulation (src/model.tests), which
  works out urgency for itself.
- **The random draws** come from the real code too, so only tests show that they're evenly spread and
  independent.
- **Reading the input** is only tested. That covers the file, the options and the proposals, handing
  the simulation the seed, student and credit that were asked for, accepting a sound degree or
  proposal, and the message and exit code when one is rejected.
- **That certain changes move no student** is only tested. These are changes that undo each other or
  ask for what's already so, and changes to a course that students bring or whose group their credit
  fills.
- **The rest of the report** is only tested. That covers which other changes are tried, the order of
  both rankings, showing each saving beside the right change or course, the means, percentiles,
  margins and credit totals, and the words, such as whether a transcript says "graduates".
- **The vector instructions** are tested to give the same reports for the samples as one lane at a time
  does (test/run.sh, on an optimized build). test/large.sh checks the report for a million students,
  `slow/huge.sh tmp/degreepath` tries ten million, and `slow/load.sh tmp/degreepath` checks the
  reports for the last two rows of the table under Speed.
