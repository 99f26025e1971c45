// Which of a file's rows the command line asks for, and with how many decimals.
import ./columns { Columns, Measured, measured_names }
import ./rounding { Places }
import ./screen { Reason, Screen }

// `only` has the parameters to print, in capitals, or is none for all of them.
pub data View { only: Set<Text>? = none, screen: Screen? = none, decimals: Places? = none }

pub spec fn View.reading_for(self, cell: Text) -> Text {
  if @decimals is some(places) { rounding.reading_for(cell, places) } else { cell }
}

// Returns a value or a pressure as it's printed.
pub fn View.round_reading(self, take cell: Text) -> Text {
  claim result == @reading_for(cell)

  if @decimals is some(places) { rounding.round_reading(cell, places) } else { cell }
}

// The view asks for something that the file doesn't have.
pub type Mismatch = no_pressure | unknown_parameters(names: List<Text>)

pub fn Mismatch.message(self) -> Text {
  match self {
    :no_pressure => "there is no CTDPRS column, which is needed to screen readings"
    :unknown_parameters(names) => "not among this file's parameters: {names.join(", ")}"
  }
}

pub spec fn View.lacks_pressure(self, names: [Text]) -> Bool {
  @screen is not none and not names.has("CTDPRS")
}

pub spec fn View.knows_parameters(self, names: [Text]) -> Bool {
  if @only is some(only) {
    every name in only { measured_names(names).has(name) }
  }
}

pub fn View.check(self, header: Columns) {
  claim (fails Mismatch.no_pressure) == @lacks_pressure(header.names)
  claim succeeds == (not @lacks_pressure(header.names) and @knows_parameters(header.names))

  if @screen is not none and header.find("CTDPRS") is none { fail Mismatch.no_pressure }

  only = @only else return
  parameters = Set.of(header.measured().map(pair => header.names[pair.column]))
  unknown = only.keys().filter(name => not parameters.has(name))
  if not unknown.is_empty() { fail Mismatch.unknown_parameters(unknown) }
}

// The parameters that get rows, in the file's order.
pub spec fn View.picked_names(self, names: [Text]) -> [Text] {
  measured_names(names).filter(name => @picks(name))
}

pub spec fn View.picks(self, name: Text) -> Bool {
  if @only is some(only) { only.has(name) }
}

pub fn View.picked(self, header: Columns) -> List<Measured> {
  claim every pair in result { header.is_paired(pair) }
  claim result.map(pair => header.name_of(pair)) == @picked_names(header.names)

  var picked = List<Measured>()
  for done, pair in header.measured() {
    invariant picked.map(each => header.name_of(each))
      == measured_names(header.names)[..done].filter(name => @picks(name))

    prove measured_names(header.names)[done] == header.names[pair.column]
    if @only is some(only) and not only.has(header.names[pair.column]) { continue }
    picked.push(pair)
  }

  picked
}

// Nothing is held against a row unless it's screened.
pub spec fn View.reason_for(self, name: Text, names: [Text], row: [Text]) -> Reason? {
  if @screen is some(asked) { screen.reason_for(asked.flags, name, names, row) } else { none }
}

pub fn View.reasons(self, header: Columns, picked: [Measured], row: [Text]) -> List<Reason?> {
  require row.size == header.names.size
  proved require not @lacks_pressure(header.names)
  proved require every pair in picked { header.is_paired(pair) }
  claim result == picked.map(pair => @reason_for(header.name_of(pair), header.names, row))

  asked = @screen else return List.filled(picked.size, none)
  asked.reasons(header, picked, row)
}

pub fn View.shows_left_out(self) -> Bool { @screen is some(asked) and asked.left_out }

// The parameters whose rows are printed for this sample, in the file's order.
pub spec fn View.printed_names(self, names: [Text], row: [Text]) -> [Text] {
  @picked_names(names).filter(name => @prints(name, names, row))
}

pub spec fn View.prints(self, name: Text, names: [Text], row: [Text]) -> Bool {
  reason = @reason_for(name, names, row)
  if @screen is some(Screen { left_out: true, .. }) { reason is not none } else { reason is none }
}
