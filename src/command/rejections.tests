// What the command prints for a file that has a fault, or only seems to.
import server/scenarios { CommandResult, run_command }
import ../bottle_files { file_of, framed }
import ../main { good, headings, with_tool }

fn expect_rejection(input: Str, message: Str) {
  for options in ["", "--screen", "--screen --left-out --flags 4", "--only OXYGEN --decimals 1"] {
    expect run_command("{options} -", input: input)
      == CommandResult { exit_code: 1, stderr: "tidy-bottles: -: {message}\n" }
  }
}

const cruise_a = file_of("OXYGEN", "UMOL/KG", ["271.3"])
const cruise_b = file_of("CTDPRS,OXYGEN", "DBAR,UMOL/KG", ["5.1,250.2"], cast: "B,1,1")

test "a duplicate is rejected with both lines, and no table" with scenarios {
  stderr = "tidy-bottles: repeated: line 6: duplicate sample on lines 4 and 6: "
    + "cruise A, station 1, cast 1, sample 1\n"
  with_tool(() => {
    expect run_command("repeated") == CommandResult { exit_code: 1, stderr }
  })
}

test "a duplicate's lines count comments and blank lines, and zeros don't hide it" with scenarios {
  lines = """
    # A comment
    EXPOCODE,STNNBR,CASTNO,SAMPNO,OXYGEN
    ,,,,UMOL/KG
    A,7,1,3,271.3

    A,7,1,4,268.0
    A,007,01,3,250.2
    """
  message = "line 8: duplicate sample on lines 5 and 8: cruise A, station 7, cast 1, sample 3"
  with_tool(() => expect_rejection(framed(lines), message))
}

test "a file that's cut short gives no table" with scenarios {
  input = cruise_a.trim_suffix("END_DATA\n") + "A,1,1,2,26"
  message = "line 5: the file ends without END_DATA, so it may have been cut short"
  with_tool(() => expect_rejection(input, message))
}

test "a CTD profile gives no table" with scenarios {
  lines = "NUMBER_HEADERS = 2\nEXPOCODE = A\nCTDPRS,CTDTMP\nDBAR,ITS-90\n2.0,9.5"
  message = "line 1: this is a CTD profile, and only bottle files are supported"
  with_tool(() => expect_rejection(framed(lines, stamp: "CTD,20270106ABC"), message))
}

test "a flag column with no measurement gives no table" with scenarios {
  input = file_of("SALNTY,OXYGEN_FLAG_W", "PSS-78,", ["34.9120,2"])
  message = "line 2: the flag column OXYGEN_FLAG_W has no measurement column"
  with_tool(() => expect_rejection(input, message))
}

test "a sample below END_DATA gives no table, until it's set aside" with scenarios {
  stderr = "tidy-bottles: -: line 8: this looks like a sample after END_DATA, "
    + "so move it above END_DATA, or set it aside with a leading #\n"
  with_tool(() => {
    expect run_command("-", input: "{good}Added later:\nA,1,1,3,2,7.91\n")
      == CommandResult { exit_code: 1, stderr }
    expect run_command("-", input: "{good}Added later:\n#A,1,1,3,2,7.91\n") == run_command("good")
  })
}

test "a joined cruise that a spreadsheet saved gives no table" with scenarios {
  with_semicolons = cruise_b.replace("END_DATA", "END_DATA,,,,,").replace(",", ";")
  in_utf16 = cruise_b.char_list().map(char => "{char}\u{0}").join("")
  quoted = """
    "BOTTLE","20270106ABC"
    "expocode","Stnnbr","CASTNO","SAMPNO","CTDPRS","OXYGEN"
    "","","","","DBAR","UMOL/KG"
    "B","1","1","1","5.1","250.2"
    "END_DATA"

    """
  message = "line 7: another bottle file begins after END_DATA, so read each one by itself, "
    + "or if this is a note, set it aside with a leading #"
  input = cruise_a + each(with_semicolons, quoted, in_utf16)
  with_tool(() => expect_rejection(input, message))
}

test "a cruise with CR line ends gives no table when it's joined to another" with scenarios {
  with_returns = cruise_b.replace("\n", "\r")
  message = "a carriage return has text on both sides, but LF or CR LF is needed to end a line"
  with_tool(() => {
    expect_rejection(with_returns + cruise_a, "line 1: {message}")
    expect_rejection("{cruise_a}# See the report{with_returns}", "line 6: {message}")
  })
}

test "a misnamed flag column gives no table" with scenarios {
  name = each("OXYGEN_FLAG", "OXYGEN_FLAG_W\u{200b}")
  input = file_of("CTDPRS,OXYGEN,{name}", "DBAR,UMOL/KG,", ["5.1,271.3,4"])
  message = "line 2: column 7, {name}, looks like a flag, "
    + "but a flag column's name ends in _FLAG_W, with not even an invisible character after it"
  with_tool(() => expect_rejection(input, message))
}

test "a unit under a flag column gives no table" with scenarios {
  input = file_of("OXYGEN,OXYGEN_FLAG_W", ",UMOL/KG", ["271.3,2"])
  message = "line 3: a flag has no unit, but UMOL/KG is under OXYGEN_FLAG_W"
  with_tool(() => expect_rejection(input, message))
}

test "notes, line ends and names that only resemble faults give the table" with scenarios {
  names = "DINOFLAG,DINOFLAG_FLAG_W,HET_FLAGELLATES,OXYGEN_QC"
  input = file_of(names, "/L,  ,/ML,", ["40,2,900,4"]).replace("\n", "\r\r\n")
    + "# Keyed by EXPOCODE, STNNBR, CASTNO and SAMPNO\n"
    + "STNNBR and CASTNO were corrected\n\u{0}\u{0}\u{0}"
  stdout = headings + """
    A,1,1,1,,,,,,,DINOFLAG,40,/L,2
    A,1,1,1,,,,,,,HET_FLAGELLATES,900,/ML,
    A,1,1,1,,,,,,,OXYGEN_QC,4,,

    """
  with_tool(() => {
    expect run_command("-", input: input) == CommandResult { stdout }
  })
}
