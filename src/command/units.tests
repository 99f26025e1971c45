// Tries awkward units in every position of the row.
import random
import server/scenarios { CommandResult, run_command }
import ../main { headings, with_tool }
import ./model_cells { in_order }

// Some of these would mean something else at the start of another line.
table Unit   | written: Str {
  ordinary   | "UMOL/KG"
  blank      | ""
  per_volume | "#/ML"
  count      | "#"
  wordy      | "# of cells"
  stamp      | "BOTTLE"
  fill       | "-999"
}

test "any column can come first, whatever its unit" (units: [Unit; 3], seed: u32) with scenarios {
  (bact, virus) = (units[0].written, units[1].written)
  flag = each(Unit.blank, units[2]).written
  lines: List<Text> = [
    "BACT,VIRUS,VIRUS_FLAG_W,EXPOCODE,STNNBR,CASTNO,SAMPNO",
    "{bact},{virus},{flag},,,,",
    "5000,60,2,A,1,1,1",
  ]

  rows: List<Text> = ["A,1,1,1,,,,,,,BACT,5000,{bact},\n", "A,1,1,1,,,,,,,VIRUS,60,{virus},2\n"]
  var generator = random.new(seed), order = List.filled_by(7, at => at)
  generator.shuffle(edit order)
  with_tool(() => {
    for first in 0..7 {
      turned = order[first..] + order[..first]
      input = "BOTTLE\n{lines.map(line => in_order(line, turned)).join("")}END_DATA\n"
      stdout = headings + turned.filter_map(column => rows.get(column)).join("")
      stderr = "tidy-bottles: -: line 3: a flag has no unit, but {flag} is under VIRUS_FLAG_W\n"
      expected = if flag == "" {
        CommandResult { stdout }
      } else {
        CommandResult { exit_code: 1, stderr }
      }

      expect run_command("-", input: input) == expected
    }
  })
}
