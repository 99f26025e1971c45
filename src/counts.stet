// How many rows were kept, and how many were left out for each reason.
import ./exchange { BottleFile }
import ./screen { Reason }
import ./view { View }

pub data Counts {
  kept: Int = 0,
  missing: Int = 0,
  flag: Int = 0,
  bottle: Int = 0,
  pressure: Int = 0,
}

pub fn Counts.total(self) -> Int { @kept + @missing + @flag + @bottle + @pressure }

pub fn Counts.message(self) -> Text {
  "kept {@kept} of {@total()} rows; "
    + "missing {@missing}, flag {@flag}, bottle {@bottle}, pressure {@pressure}"
}

pub spec fn Counts.are_for(self, view: View, names: [Text], rows: [List<Text>]) -> Bool {
  @kept == rows_with(none, view, names, rows)
    and @missing == rows_with(:missing, view, names, rows)
    and @flag == rows_with(:flag, view, names, rows)
    and @bottle == rows_with(:bottle, view, names, rows)
    and @pressure == rows_with(:pressure, view, names, rows)
}

// The number of picked rows that have this reason against them, or that are kept if it's none.
pub spec fn rows_with(reason: Reason?, view: View, names: [Text], rows: [List<Text>]) -> Int {
  rows.sum(row => in_sample(reason, view, names, row))
}

pub spec fn in_sample(reason: Reason?, view: View, names: [Text], row: [Text]) -> Int {
  view.picked_names(names).count(name => view.reason_for(name, names, row) == reason)
}

pub fn Counts.of(view: View, file: BottleFile) -> Counts {
  proved require not view.lacks_pressure(file.columns.names)
  claim result.are_for(view, file.columns.names, file.samples.all.map(sample => sample.cells))

  picked = view.picked(file.columns)
  var counts = Counts {}
  spec names = file.columns.names
  spec rows = file.samples.all.map(sample => sample.cells)
  for done, sample in file.samples.all {
    invariant counts.are_for(view, names, rows[..done])

    reasons = view.reasons(file.columns, picked, sample.cells)
    prove reasons
      == view.picked_names(names).map(name => view.reason_for(name, names, sample.cells))
    prove every reason: Reason? {
      how_many(reasons, reason) == in_sample(reason, view, names, rows[done])
    }

    counts.kept += how_many(reasons, none)
    counts.missing += how_many(reasons, :missing)
    counts.flag += how_many(reasons, :flag)
    counts.bottle += how_many(reasons, :bottle)
    counts.pressure += how_many(reasons, :pressure)
  }

  counts
}

fn how_many(reasons: [Reason?], wanted: Reason?) -> Int {
  reasons.count(reason => reason == wanted)
}
