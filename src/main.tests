// These tests run the real main on a simulated machine.
import server/scenarios { CommandResult, run_command }

const head = "BOTTLE,20270106ABC\nEXPOCODE,STNNBR,CASTNO,SAMPNO,PH_FLAG_W,PH\n,,,,,TOTAL\n"
const good = "{head}A,1,1,1,2,7.90\nA,1,1,2,9,-999.00\nEND_DATA\n"
const repeated = "{head}A,1,1,1,2,7.90\nA,1,1,2,2,7.91\nA,1,1,1,3,7.92\nEND_DATA\n"

const headings = "cruise,station,cast,sample,section,date,time,latitude,longitude,bottle,"
  + "parameter,value,unit,flag\n"

fn with_tool(scene: fn()) {
  scenarios.run(main, autostart: false, files: [("good", good), ("repeated", repeated)], scene)
}

test "a file or standard input becomes a table" with scenarios {
  stdout = "{headings}A,1,1,1,,,,,,,PH,7.90,TOTAL,2\nA,1,1,2,,,,,,,PH,,TOTAL,9\n"
  with_tool(() => {
    expect run_command("good") == CommandResult { stdout }
    expect run_command("-", input: good) == CommandResult { stdout }
  })
}

test "a duplicate is rejected with both lines, and no table" with scenarios {
  stderr = "tidy-bottles: repeated: line 6: duplicate sample on lines 4 and 6: "
    + "cruise A, station 1, cast 1, sample 1\n"
  with_tool(() => {
    expect run_command("repeated") == CommandResult { exit_code: 1, stderr }
  })
}

test "a wrong command line or an unreadable file exits with 2" with scenarios {
  with_tool(() => {
    expect run_command("x")
      == CommandResult { exit_code: 2, stderr: "tidy-bottles: \"x\": no such file or folder\n" }
    expect run_command("").exit_code == 2
    expect run_command("--help").stdout.contains("usage")
  })
}
