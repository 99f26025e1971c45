// The cells of generated files, each as a file writes it and as the table should print it.

// 0 stands for a flag that's written as the fill value.
pub type Flag = Int where 0 <= it <= 9

pub fn written(flag: Flag) -> Text {
  if flag == 0 { "-999" } else { "{flag}" }
}

pub fn printed(flag: Flag) -> Text {
  if flag == 0 { "" } else { "{flag}" }
}

pub table Value | written: Str       | printed: Str {
  ordinary      | "34.700"           | "34.700"
  padded        | "   -1.80 "        | "-1.80"
  longitude     | "-179.9990"        | "-179.9990"
  time          | "0830"             | "0830"
  near_fill     | "-999.01"          | "-999.01"
  fill          | "-999"             | ""
  long_fill     | " -999.000"        | ""
  float_fill    | "-9.99E+02"        | ""
  blank         | " "                | ""
  typeset       | "\u{2212}1.80"     | "\u{2212}1.80"
  fortran       | "-9.98D+02"        | "-9.98D+02"
  typeset_fill  | "\u{2212}999"      | ""
  fortran_fill  | "-9.99D+02"        | ""
  hidden_fill   | "\u{200b} -999.00" | ""
}
