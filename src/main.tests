// These tests run the real main on a simulated machine. So do those in command/, which has a file
// for each subject, and uses the helpers here.
import server/scenarios { CommandResult, run_command }
import ./bottle_files { file_of, ph_file }

pub const good = file_of("PH_FLAG_W,PH", ",TOTAL", ["2,7.90", "9,-999.00"])
const repeated = ph_file("A,1,1,1,7.90,2\nA,1,1,2,7.91,2\nA,1,1,1,7.92,3")

const plain_headings = "cruise,station,cast,sample,section,date,time,latitude,longitude,bottle,"
  + "parameter,value,unit,flag"

pub const headings = "{plain_headings}\n"

// This has no line break, since --left-out adds to it.
pub const screened_headings = "{plain_headings},pressure,pressure_unit,pressure_flag,bottle_flag"

// The machine has two files, named good and repeated.
pub fn with_tool(scene: fn()) {
  scenarios.run(main, autostart: false, files: [("good", good), ("repeated", repeated)], scene)
}

// The file would be rejected with 1 if it were read.
pub fn expect_refusal(options: Str, message: Str) {
  expect run_command("{options} repeated")
    == CommandResult { exit_code: 2, stderr: "tidy-bottles: {message} (see --help)\n" }
}

test "a file or standard input becomes a table" with scenarios {
  stdout = "{headings}A,1,1,1,,,,,,,PH,7.90,TOTAL,2\nA,1,1,2,,,,,,,PH,,TOTAL,9\n"
  with_tool(() => {
    expect run_command("good") == CommandResult { stdout }
    expect run_command("-", input: good) == CommandResult { stdout }
  })
}

test "a wrong command line or an unreadable file exits with 2" with scenarios {
  with_tool(() => {
    expect run_command("x")
      == CommandResult { exit_code: 2, stderr: "tidy-bottles: \"x\": no such file or folder\n" }
    expect run_command("").exit_code == 2
    expect run_command("--help").stdout.contains("usage")
  })
}

test "the help doesn't offer to repeat an option" with scenarios {
  with_tool(() => {
    help = run_command("--help").stdout
    expect help.contains("--left-out") and not help.contains("repeat")
  })
}
