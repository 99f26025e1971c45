// Examples of --decimals.
import server/scenarios { CommandResult, run_command }
import ../bottle_files { file_of }
import ../main { expect_refusal, headings, screened_headings, with_tool }

test "--decimals rounds each value, and none of the first ten columns" with scenarios {
  input = """
    BOTTLE,20270106DEMO
    EXPOCODE,STNNBR,CASTNO,SAMPNO,LATITUDE,LONGITUDE,CTDPRS,OXYGEN,OXYGEN_FLAG_W
    ,,,,,,DBAR,UMOL/KG,
    A,1.25,1,1,63.3011,-20.0052,1002.45,219.7042,2
    A,1.25,1,2,63.3011,-20.0052,5.1,-999.0000,9
    END_DATA

    """
  stdout = headings + """
    A,1.25,1,1,,,,63.3011,-20.0052,,CTDPRS,1002.5,DBAR,
    A,1.25,1,1,,,,63.3011,-20.0052,,OXYGEN,219.7,UMOL/KG,2
    A,1.25,1,2,,,,63.3011,-20.0052,,CTDPRS,5.1,DBAR,
    A,1.25,1,2,,,,63.3011,-20.0052,,OXYGEN,,UMOL/KG,9

    """
  with_tool(() => {
    expect run_command("--decimals 1 -", input: input) == CommandResult { stdout }
  })
}

test "a flagged position is rounded only as a value, and a unit never is" with scenarios {
  input = file_of("LATITUDE,LATITUDE_FLAG_W", "0.001,", ["63.3511,2"])
  stdout = "{headings}A,1,1,1,,,,63.3511,,,LATITUDE,63.4,0.001,2\n"
  with_tool(() => {
    expect run_command("--decimals 1 -", input: input) == CommandResult { stdout }
  })
}

test "--decimals can be any digit" with scenarios {
  input = file_of("X", "", ["0.1111111111"])
  with_tool(() => {
    for places in 0..=9 {
      value = if places == 0 { "0" } else { "0.{"1".repeat(places)}" }
      expect run_command("--decimals {places} -", input: input)
        == CommandResult { stdout: "{headings}A,1,1,1,,,,,,,X,{value},,\n" }
    }
  })
}

test "--decimals rounds the pressure too, in the rows that are kept or left out" with scenarios {
  input = file_of("BTLNBR,BTLNBR_FLAG_W,CTDPRS,OXYGEN,OXYGEN_FLAG_W", ",,DBAR,UMOL/KG,", [
    "1,2,1002.45,219.7542,2", "2,3,499.96,180.0499,2", "3,2,-999.00,201.26,2", "4,2,NaN,250.349,6",
  ])
  kept = """
    {screened_headings}
    A,1,1,1,,,,,,1,OXYGEN,219.8,UMOL/KG,2,1002.5,DBAR,,2
    A,1,1,4,,,,,,4,OXYGEN,250.3,UMOL/KG,6,NaN,DBAR,,2

    """
  left_out = """
    {screened_headings},reason
    A,1,1,2,,,,,,2,OXYGEN,180.0,UMOL/KG,2,500.0,DBAR,,3,bottle
    A,1,1,3,,,,,,3,OXYGEN,201.3,UMOL/KG,2,,DBAR,,2,pressure

    """
  stderr = "tidy-bottles: kept 2 of 4 rows; missing 0, flag 0, bottle 1, pressure 1\n"
  with_tool(() => {
    expect run_command("--screen --only OXYGEN --decimals 1 -", input: input)
      == CommandResult { stdout: kept, stderr }
    expect run_command("--decimals 1 --screen --left-out --only OXYGEN -", input: input)
      == CommandResult { stdout: left_out, stderr }
  })
}

test "rounding makes neither a value nor a pressure into the fill value" with scenarios {
  input = file_of("CTDPRS,X", "DBAR,", ["-998.96,-999.04"])
  stdout = "{screened_headings}\nA,1,1,1,,,,,,,X,-999.04,,,-998.96,DBAR,,\n"
  stderr = "tidy-bottles: kept 1 of 1 rows; missing 0, flag 0, bottle 0, pressure 0\n"
  with_tool(() => {
    expect run_command("--screen --only X --decimals 1 -", input: input)
      == CommandResult { stdout, stderr }
  })
}

test "of the readings near the fill value, only those that would become it stay" with scenarios {
  names = "CTDPRS,X"
  units = "DBAR,U"
  input = file_of(names, units, ["-998.96,-999.04", "5.15,-998.95", "5.14,-999.05", "5,-998.94"])
  stdout = """
    {screened_headings}
    A,1,1,1,,,,,,,X,-999.04,U,,-998.96,DBAR,,
    A,1,1,2,,,,,,,X,-998.95,U,,5.2,DBAR,,
    A,1,1,3,,,,,,,X,-999.1,U,,5.1,DBAR,,
    A,1,1,4,,,,,,,X,-998.9,U,,5,DBAR,,

    """
  stderr = "tidy-bottles: kept 4 of 4 rows; missing 0, flag 0, bottle 0, pressure 0\n"
  with_tool(() => {
    expect run_command("--screen --only X --decimals 1 -", input: input)
      == CommandResult { stdout, stderr }
  })
}

test "a wrong --decimals is refused before the file is read" with scenarios {
  with_tool(() => {
    for places in ["", " ", "10", "01", "+1", "-1", "-0", " 1", "1.", "1,2", "x", "\u{ff12}"] {
      expect_refusal("--decimals '{places}'", "--decimals: has to be one digit")
    }

    expect_refusal("--decimals 1 --decimals 1", "--decimals was given twice")
  })
}
