// Examples of --screen, --flags and --left-out.
import server/scenarios { CommandResult, run_command }
import ../bottle_files { file_of }
import ../main { expect_refusal, screened_headings, with_tool }

// Each of the four reasons is in this cast, and OXYGEN's flag is far from it.
const cast = """
  BOTTLE,20270106ABC
  EXPOCODE,STNNBR,CASTNO,SAMPNO,BTLNBR,BTLNBR_FLAG_W,OXYGEN_FLAG_W,CTDPRS,CTDPRS_FLAG_W,CTDTMP,OXYGEN
  ,,,,,,,DBAR,,ITS-90,UMOL/KG
  A,1,1,1,11,2,6,1002.4,2,4.10,271.30
  A,1,1,2,12,3,2,750.0,2,5.20,260.1
  A,1,1,3,13,2,3,500.2,3,6.30,250.0
  A,1,1,4,14,6,2,-999.0,9,7.40,240.5
  A,1,1,5,15,2,2,5.1,2,-1.80,-999.00
  END_DATA
  """

const cast_counts = "tidy-bottles: kept 9 of 20 rows; missing 2, flag 3, bottle 3, pressure 3\n"

test "--screen prints the rows that pass, each with its pressure" with scenarios {
  stdout = """
    {screened_headings}
    A,1,1,1,,,,,,11,BTLNBR,11,,2,1002.4,DBAR,2,2
    A,1,1,1,,,,,,11,CTDPRS,1002.4,DBAR,2,1002.4,DBAR,2,2
    A,1,1,1,,,,,,11,CTDTMP,4.10,ITS-90,,1002.4,DBAR,2,2
    A,1,1,1,,,,,,11,OXYGEN,271.30,UMOL/KG,6,1002.4,DBAR,2,2
    A,1,1,2,,,,,,12,CTDPRS,750.0,DBAR,2,750.0,DBAR,2,3
    A,1,1,2,,,,,,12,CTDTMP,5.20,ITS-90,,750.0,DBAR,2,3
    A,1,1,5,,,,,,15,BTLNBR,15,,2,5.1,DBAR,2,2
    A,1,1,5,,,,,,15,CTDPRS,5.1,DBAR,2,5.1,DBAR,2,2
    A,1,1,5,,,,,,15,CTDTMP,-1.80,ITS-90,,5.1,DBAR,2,2

    """
  with_tool(() => {
    expect run_command("--screen -", input: cast) == CommandResult { stdout, stderr: cast_counts }
  })
}

test "--left-out prints the rows that fail, with their reasons and the same counts" with scenarios {
  stdout = """
    {screened_headings},reason
    A,1,1,2,,,,,,12,BTLNBR,12,,3,750.0,DBAR,2,3,flag
    A,1,1,2,,,,,,12,OXYGEN,260.1,UMOL/KG,2,750.0,DBAR,2,3,bottle
    A,1,1,3,,,,,,13,BTLNBR,13,,2,500.2,DBAR,3,2,pressure
    A,1,1,3,,,,,,13,CTDPRS,500.2,DBAR,3,500.2,DBAR,3,2,flag
    A,1,1,3,,,,,,13,CTDTMP,6.30,ITS-90,,500.2,DBAR,3,2,pressure
    A,1,1,3,,,,,,13,OXYGEN,250.0,UMOL/KG,3,500.2,DBAR,3,2,flag
    A,1,1,4,,,,,,14,BTLNBR,14,,6,,DBAR,9,6,bottle
    A,1,1,4,,,,,,14,CTDPRS,,DBAR,9,,DBAR,9,6,missing
    A,1,1,4,,,,,,14,CTDTMP,7.40,ITS-90,,,DBAR,9,6,pressure
    A,1,1,4,,,,,,14,OXYGEN,240.5,UMOL/KG,2,,DBAR,9,6,bottle
    A,1,1,5,,,,,,15,OXYGEN,,UMOL/KG,2,5.1,DBAR,2,2,missing

    """
  with_tool(() => {
    expect run_command("--screen --left-out -", input: cast)
      == CommandResult { stdout, stderr: cast_counts }
  })
}

test "a wrong --screen or --left-out is refused before the file is read" with scenarios {
  with_tool(() => {
    expect_refusal("--left-out", "--left-out needs --screen")
    expect_refusal("--screen --screen", "--screen was given twice")
    expect_refusal("--screen --left-out --left-out", "--left-out was given twice")

    // After --, it's the name of a file.
    expect run_command("--screen -- --screen").stderr.contains("no such file")
  })
}

test "the pressure screens a row even if it isn't picked" with scenarios {
  input = """
    BOTTLE,20270106ABC
    PH_TMP,DOC,EXPOCODE,STNNBR,CASTNO,SAMPNO,PH_FLAG_W,PH,CTDPRS
    DEG C,UMOL/KG,,,,,,,DBAR
    25.0,42.0,A,1,1,1,-999,7.701,0
    25.0,43.5,A,1,1,2,2,7.802,\u{2212}999
    25.0,,A,1,1,3,2,7.903,20.0
    END_DATA

    """
  stdout = """
    {screened_headings}
    A,1,1,1,,,,,,,DOC,42.0,UMOL/KG,,0,DBAR,,
    A,1,1,3,,,,,,,PH,7.903,,2,20.0,DBAR,,

    """
  stderr = "tidy-bottles: kept 2 of 6 rows; missing 1, flag 1, bottle 0, pressure 2\n"
  with_tool(() => {
    expect run_command("--screen --only PH,DOC -", input: input) == CommandResult { stdout, stderr }
  })
}

test "only the listed instruments are exempt, and an uncertainty is judged alone" with scenarios {
  names = "BTLNBR,BTLNBR_FLAG_W,CTDPRS,DEPTH,REFTMP,SBE35,DELC14,DELC14_FLAG_W,C14ERR"
  units = ",,DBAR,METERS,ITS-90,ITS-90,/MILLE,,/MILLE"
  input = file_of(names, units, [
    "11,3,900.0,2500,4.101,4.102,-80.1,2,3.1", "12,5,10.0,2500,9.501,9.502,55.0,4,2.9",
  ])
  stdout = """
    {screened_headings}
    A,1,1,1,,,,,,11,DEPTH,2500,METERS,,900.0,DBAR,,3
    A,1,1,1,,,,,,11,REFTMP,4.101,ITS-90,,900.0,DBAR,,3
    A,1,1,2,,,,,,12,DEPTH,2500,METERS,,10.0,DBAR,,5
    A,1,1,2,,,,,,12,REFTMP,9.501,ITS-90,,10.0,DBAR,,5
    A,1,1,2,,,,,,12,SBE35,9.502,ITS-90,,10.0,DBAR,,5
    A,1,1,2,,,,,,12,C14ERR,2.9,/MILLE,,10.0,DBAR,,5

    """
  stderr = "tidy-bottles: kept 6 of 10 rows; missing 0, flag 1, bottle 3, pressure 0\n"
  with_tool(() => {
    expect run_command("--screen --only DEPTH,REFTMP,SBE35,DELC14,C14ERR -", input: input)
      == CommandResult { stdout, stderr }
  })
}

test "--flags replaces the accepted flags, for the pressure too" with scenarios {
  stdout = "{screened_headings}\nA,1,1,3,,,,,,13,OXYGEN,250.0,UMOL/KG,3,500.2,DBAR,3,2\n"
  stderr = "tidy-bottles: kept 1 of 5 rows; missing 1, flag 1, bottle 2, pressure 0\n"
  with_tool(() => {
    expect run_command("--screen --flags '3, 2,3' --only oxygen -", input: cast)
      == CommandResult { stdout, stderr }
  })
}

test "a wrong --flags is refused before the file is read" with scenarios {
  with_tool(() => {
    for list in ["", " ", "2,", "2,,6", "26", "02", "2 6", "+2", "-999", "x", "\u{ff12}"] {
      expect_refusal("--screen --flags='{list}'", "--flags: each flag has to be one digit")
    }

    expect_refusal("--flags 2,6", "--flags needs --screen")
    expect_refusal("--screen --flags 2 --flags 6", "--flags was given twice")
  })
}

test "keeping nothing is a success, and zeros are counted" with scenarios {
  stdout = "{screened_headings}\n"
  no_samples = "tidy-bottles: kept 0 of 0 rows; missing 0, flag 0, bottle 0, pressure 0\n"
  no_pressure = "tidy-bottles: kept 0 of 2 rows; missing 1, flag 0, bottle 0, pressure 1\n"
  with_tool(() => {
    expect run_command("--screen -", input: file_of("CTDPRS,PH", "DBAR,", []))
      == CommandResult { stdout, stderr: no_samples }
    expect run_command("--screen -", input: file_of("CTDPRS,PH", "DBAR,", ["-999,7.9"]))
      == CommandResult { stdout, stderr: no_pressure }
  })
}

test "a file's faults come first, then a lack of CTDPRS, then an unknown name" with scenarios {
  no_pressure = "tidy-bottles: -: there is no CTDPRS column, which is needed to screen readings\n"
  unknown = "tidy-bottles: -: not among this file's parameters: OXYGEN_FLAG_W\n"
  with_tool(() => {
    expect run_command("--screen --only NITRAT repeated") == run_command("repeated")
    expect run_command("--screen --only NITRAT -", input: file_of("OXYGEN", "UMOL/KG", ["271.3"]))
      == CommandResult { exit_code: 1, stderr: no_pressure }
    expect run_command("--screen -", input: file_of("OXYGEN", "UMOL/KG", []))
      == CommandResult { exit_code: 1, stderr: no_pressure }
    expect run_command("--screen --only OXYGEN,OXYGEN_FLAG_W -", input: cast)
      == CommandResult { exit_code: 2, stderr: unknown }
  })
}

test "a duplicate is rejected even if it would be screened out" with scenarios {
  input = """
    BOTTLE,20270106ABC
    EXPOCODE,STNNBR,CASTNO,SAMPNO,CTDPRS,OXYGEN,OXYGEN_FLAG_W
    ,,,,DBAR,UMOL/KG,
    A,1,1,1,10.0,271.3,2
    A,1,1,01,-999,-999,9
    END_DATA

    """
  stderr = "tidy-bottles: -: line 5: duplicate sample on lines 4 and 5: "
    + "cruise A, station 1, cast 1, sample 1\n"
  with_tool(() => {
    expect run_command("--screen -", input: input) == CommandResult { exit_code: 1, stderr }
  })
}
