// Tries awkward units in every position of the row.
import random
import server/scenarios { CommandResult, run_command }
import ../bottle_files { framed }
import ../main { headings, with_tool }

// Some of these would mean something else at the start of another line.
table Unit   | written: Str {
  ordinary   | "UMOL/KG"
  blank      | ""
  per_volume | "#/ML"
  count      | "#"
  wordy      | "# of cells"
  stamp      | "BOTTLE"
  fill       | "-999"
}

// `row` is what the table has for the column, if it's a measurement.
data Column { name: Text, unit: Text = "", cell: Text, row: Text = "" }

test "any column can come first, whatever its unit" (units: [Unit; 3], seed: u32) with scenarios {
  (bact, virus) = (units[0].written, units[1].written)
  flag = each(Unit.blank, units[2]).written
  var order: List<Column> = [
    Column { name: "BACT", unit: bact, cell: "5000", row: "A,1,1,1,,,,,,,BACT,5000,{bact},\n" },
    Column { name: "VIRUS", unit: virus, cell: "60", row: "A,1,1,1,,,,,,,VIRUS,60,{virus},2\n" },
    Column { name: "VIRUS_FLAG_W", unit: flag, cell: "2" },
    Column { name: "EXPOCODE", cell: "A" },
    Column { name: "STNNBR", cell: "1" },
    Column { name: "CASTNO", cell: "1" },
    Column { name: "SAMPNO", cell: "1" },
  ]

  var generator = random.new(seed)
  generator.shuffle(edit order)
  with_tool(() => {
    for first in 0..order.size {
      turned = order[first..] + order[..first]
      lines = [
        turned.map(column => column.name).join(","),
        turned.map(column => column.unit).join(","),
        turned.map(column => column.cell).join(","),
      ]

      input = framed(lines.join("\n"), stamp: "BOTTLE")
      stdout = headings + turned.map(column => column.row).join("")
      stderr = "tidy-bottles: -: line 3: a flag has no unit, but {flag} is under VIRUS_FLAG_W\n"
      expected = if flag == "" {
        CommandResult { stdout }
      } else {
        CommandResult { exit_code: 1, stderr }
      }

      expect run_command("-", input: input) == expected
    }
  })
}
