import cli
import io
import system
import ./change { Change }
import ./cohort { Cohort, StudentCount }
import ./degree { Degree, Flaw }
import ./degree_file { BadLine }
import ./ranking { Findings, RowCount }
import ./report
import ./words

// Sends simulated students through the degree in FILE, to find what delays graduation most.
data Options {
  file: cli.File,
  students: StudentCount = 10_000,  // how many students to simulate
  seed: u64 = 1,                    // another seed gives the students other luck
  top: RowCount = 10,               // how many rows each ranking may have
  proposals: List<Text>,            // rank changes of your own, such as "offer CS2 in fall"
  student: StudentCount?,           // show one student's transcript in place of the report
  passed: List<Text>,               // a course that every student has passed before the first term
}

Options is cli.Cli {
  file as "FILE",
  students as "-n --students",
  proposals as "--try CHANGES",
  passed as "--passed CODE"
}

data BadProposal { text: Text, message: Text }
data BadCredit { message: Text }

fn parse_credit(codes: [Text], degree: Degree) -> List<Size> {
  words.course_codes(degree).find_all(codes.map(code => code[..])) catch mistake {
    fail BadCredit { message: mistake.message }
  }
}

fn parse_proposal(text: Str, degree: Degree) -> List<Change> {
  change.parse(text, degree) catch mistake { fail BadProposal { text, message: mistake.message } }
}

fn answer(options: Options, degree_text: Str) -> Text {
  as_written = degree_file.parse(degree_text)
  degree = as_written.with_credit(parse_credit(options.passed, as_written))
  proposals = options.proposals.map(text => parse_proposal(text, degree))
  results = match options.student {
    some(number) => transcripts(number, options.seed, degree, proposals)
    none => full_report(options, degree, proposals)
  }

  if options.passed.is_empty() { results } else { "{report.arrival(degree)}\n{results}" }
}

// A student's luck doesn't depend on the cohort's size, so any cohort that has them will do.
fn transcripts(number: StudentCount, seed: u64, degree: Degree, proposals: [List<Change>]) -> Text {
  cohort = Cohort { size: number, seed }
  var sections = List<Text>()
  sections.push(
    report.transcript("Student {number}", degree, cohort.transcript(degree, number - 1))
  )
  for changes in proposals {
    changed = change.apply(changes, degree)
    title = "With \"{change.describe_all(changes, degree)}\", student {number}"
    sections.push(report.transcript(title, changed, cohort.transcript(changed, number - 1)))
  }

  sections.join("\n")
}

fn full_report(options: Options, degree: Degree, proposals: [List<Change>]) -> Text {
  cohort = Cohort { size: options.students, seed: options.seed }
  var sections: List<Text> = [report.heading(degree, cohort)]
  if proposals.is_empty() {
    findings = Findings.of(degree, cohort, options.top)
    sections.push(report.time_to_graduate(degree, findings.graduations))
    sections.push(report.bottlenecks(degree, findings.bottlenecks))
    sections.push(report.best_changes(degree, findings.best_changes))
  } else {
    survey = cohort.survey(degree, proposals)
    sections.push(report.time_to_graduate(degree, survey.graduations))
    sections.push(report.proposals(degree, ranking.rank(proposals, survey.savings)))
  }

  sections.join("\n")
}

fn complain(exit_code: u8, message: Str) -> u8 {
  io.report(exit_code, "degreepath: {system.unquoted_line(message)}")
}

fn main() -> u8 {
  options = cli.read<Options>("degreepath") catch e { return cli.report(e) }
  degree_text = io.read_text(options.file.path()) catch e { return complain(2, "{e}") }
  output = answer(options, degree_text) catch e {
    return match e {
      BadLine(line) => complain(1, "{options.file.text()}:{line.number}: {line.message}")
      Flaw(flaw) => complain(1, "{options.file.text()}: {flaw.message()}")
      BadCredit(credit) => complain(1, "--passed: {credit.message}")
      BadProposal(proposal) => complain(1, "--try \"{proposal.text}\": {proposal.message}")
    }
  }

  io.with_stdout(add => add(output)) catch e { return complain(3, "the report is incomplete: {e}") }
  0
}
