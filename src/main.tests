// These tests run the real main on a simulated machine, to try its options and exit codes. Those in
// src/command/ try its answers.
import server/scenarios { CommandResult, run_command, start_command, write_file }
import ./command/degrees { two_springs }
import ./model { Model }

// Every test starts the program from here, on a machine whose only file is named "degree".
fn with_degree(degree: Str, scene: fn()) {
  scenarios.run(main, autostart: false, files: [("degree", degree.bytes)], scene)
}

pub fn run(degree: Str, options: Str = "") -> CommandResult {
  var ending: CommandResult? = none
  with_degree(degree, () => { ending = run_command("degree {options}") })
  ending else panic("the scene has run")
}

pub fn success(stdout: Str) -> CommandResult { CommandResult { stdout } }

pub fn refusal(exit_code: u8, message: Str) -> CommandResult {
  CommandResult { exit_code, stderr: "degreepath: {message}\n" }
}

fn hard_course(rate: Str) -> Text { "term year 3\ncourse A 3 {rate} year" }

fn plain_term(rate: Str, seed: u64, student: Int) -> Int {
  degree = degree_file.parse(hard_course(rate)) catch _ { panic("the degree is valid") }
  Model.new(degree).graduation_term(seed, student, 254)
}

test "the report is of the seed that was asked for" with scenarios {
  for seed in 0..4 {
    mean = F64(List.filled_by(10, student => plain_term("20%", u64(seed), student)).sum()) / 10.0
    expect run(hard_course("20%"), "-n 10 --seed {seed}").stdout
      .contains("Mean {mean.to_fixed(2)} terms")
  }
}

test "both transcripts are of the student and the seed that were asked for" with scenarios {
  for number in 1..=6 {
    output = run(hard_course("20%"), "--seed 7 --student {number} --try \"pass 30% in A\"").stdout
    expect output.contains(
      "Student {number} graduates after {plain_term("20%", 7, number - 1)} term"
    )
    expect output.contains(
      "student {number} graduates after {plain_term("30%", 7, number - 1)} term"
    )
  }
}

test "a bad degree exits with 1, and a bad command line with 2" with scenarios {
  with_degree(two_springs, () => {
    write_file("circle", "term year 9\ncourse A 3 90% year needs B\ncourse B 3 90% year needs A")
    write_file("typo", "term year 9\ncourse A 3 90% yaer")
    expect run_command("circle") == refusal(1, "circle: circular prerequisites: A needs B needs A")
    expect run_command("typo") == refusal(1, "typo:2: there's no term named \"yaer\"")
    expect run_command("gone") == refusal(2, "\"gone\": no such file or folder")
    expect run_command("degree -n 0").exit_code == 2
    expect run_command("degree --top 0").exit_code == 2
    expect run_command("--help").stdout.contains("usage")
  })
}

test "an option that's out of range is named" with scenarios {
  ending = run("term fall 6\nterm spring 6\ncourse A 3 100% fall\n", "--top 0")
  expect ending.exit_code == 2 and ending.stdout == "" and ending.stderr.contains("--top")
}

test "a reader that goes away ends the tool with 141" with scenarios {
  with_degree(two_springs, () => {
    process = start_command("degree -n 1")
    process.close_output()
    expect process.wait_for_exit(1m) == 141
  })
}
