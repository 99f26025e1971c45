// Examples of --only.
import server/scenarios { CommandResult, run_command }
import ../bottle_files { file_of }
import ../main { expect_refusal, headings, with_tool }

test "--only keeps whole names in either case, once each and in the file's order" with scenarios {
  input =
    file_of("SALNTY,NITRAT,OXYGEN,OXYGEN_FLAG_W", "PSS-78,UMOL/KG,UMOL/KG,", ["-999,22.1,271.3,4"])
  stdout = "{headings}A,1,1,1,,,,,,,SALNTY,,PSS-78,\nA,1,1,1,,,,,,,OXYGEN,271.3,UMOL/KG,4\n"
  with_tool(() => {
    expect run_command("--only 'OXYGEN, salnty,Oxygen' -", input: input) == CommandResult { stdout }
    expect run_command("--only ph -", input: file_of("PH_TMP,ph", ",", ["25.0,7.9"]))
      == CommandResult { stdout: "{headings}A,1,1,1,,,,,,,PH,7.9,,\n" }
  })
}

test "--only names all that aren't parameters, even in a file with no samples" with scenarios {
  input = file_of("DATE,TIME,TIME_FLAG_W,PH,PH_FLAG_W", ",,,,", [])
  stderr = "tidy-bottles: -: not among this file's parameters: PH_FLAG_W, DATE, P, SAMPNO\n"
  with_tool(() => {
    expect run_command("--only PH_FLAG_W,PH,date,P,DATE,SAMPNO -", input: input)
      == CommandResult { exit_code: 2, stderr }
    expect run_command("--only PH,TIME -", input: input) == CommandResult { stdout: headings }
  })
}

test "--only checks the whole file, and its faults come before an unknown name" with scenarios {
  input = file_of("PH,DOC,DOC_FLAG_W", ",,", ["7.9,42,good"])
  stderr = "tidy-bottles: -: line 4: DOC_FLAG_W should be one digit, but is good\n"
  with_tool(() => {
    expect run_command("--only PH -", input: input) == CommandResult { exit_code: 1, stderr }
    expect run_command("--only NITRAT -", input: input) == CommandResult { exit_code: 1, stderr }
  })
}

test "a wrong --only is refused before the file is read" with scenarios {
  with_tool(() => {
    for list in ["", " ", ",", "PH,", ",PH", "PH, ,DOC"] {
      expect_refusal("--only '{list}'", "--only: has an empty name")
    }

    expect_refusal("--only PH --only PH", "--only was given twice")
  })
}
