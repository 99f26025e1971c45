// Examples of the plain table.
import server/scenarios { CommandResult, run_command }
import ../bottle_files { framed }
import ../main { headings, with_tool }

test "a padded file with a byte-order mark, CR LF and shuffled columns is read" with scenarios {
  text = """
    BOTTLE,20270106ABC
    # Ship, and chief scientist
    salnty_flag_w,BTLNBR,LONGITUDE,LATITUDE,TIME,DATE,SECT_ID,SAMPNO,CASTNO,STNNBR,EXPOCODE,Oxygen,SALNTY,OXYGEN_FLAG_W
    ,,,,,,,,,,,umol/kg,PSS-78,

    3, 24, -20.0002, 63.3011,0830,20260803, A16N,1,2,007,99XX,  271.3, 34.9120,2
    9, 23,-999.0000, 63.3011,-999,20260803, A16N,2,2,007,99XX,  268.0,-999.0000,6
    END_DATA

    """
  input = "\u{feff}" + text.replace("\n", "\r\n")
  stdout = headings + """
    99XX,007,2,1,A16N,20260803,0830,63.3011,-20.0002,24,OXYGEN,271.3,umol/kg,2
    99XX,007,2,1,A16N,20260803,0830,63.3011,-20.0002,24,SALNTY,34.9120,PSS-78,3
    99XX,007,2,2,A16N,20260803,,63.3011,,23,OXYGEN,268.0,umol/kg,6
    99XX,007,2,2,A16N,20260803,,63.3011,,23,SALNTY,,PSS-78,9

    """
  with_tool(() => {
    scenarios.write_file("cruise.csv", input)
    expect run_command("cruise.csv") == CommandResult { stdout }
  })
}

test "samples whose identities only look alike each get their rows" with scenarios {
  lines = """
    EXPOCODE,STNNBR,CASTNO,SAMPNO,NOTE
    ,,,,
    A,7A,1,1,a
    A,7a,1,1,b
    A,1,1,1,c
    A,1.0,1,1,d
    B,1,1,1,e
    A,1,2,1,6" tube
    """
  stdout = headings + """
    A,7A,1,1,,,,,,,NOTE,a,,
    A,7a,1,1,,,,,,,NOTE,b,,
    A,1,1,1,,,,,,,NOTE,c,,
    A,1.0,1,1,,,,,,,NOTE,d,,
    B,1,1,1,,,,,,,NOTE,e,,
    A,1,2,1,,,,,,,NOTE,"6"" tube",,

    """
  with_tool(() => {
    expect run_command("-", input: framed(lines)) == CommandResult { stdout }
  })
}
