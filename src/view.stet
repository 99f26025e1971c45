// Which of a file's rows the command line asks for.
import ./columns { Columns, Measured, measured_names }

// `only` has the parameters to print, in capitals, or is none for all of them.
pub data View { only: Set<Text>? = none }

// The view asks for something that the file doesn't have.
pub type Mismatch = | unknown_parameters(names: List<Text>)

pub fn Mismatch.message(self) -> Text {
  match self {
    :unknown_parameters(names) => "not among this file's parameters: {names.join(", ")}"
  }
}

pub spec fn View.knows_parameters(self, names: [Text]) -> Bool {
  if @only is some(only) {
    every name in only { measured_names(names).has(name) }
  }
}

pub fn View.check(self, header: Columns) {
  claim succeeds == @knows_parameters(header.names)

  only = @only else return
  parameters = Set.of(header.measured().map(pair => header.names[pair.column]))
  unknown = only.keys().filter(name => not parameters.has(name))
  if not unknown.is_empty() { fail Mismatch.unknown_parameters(unknown) }
}

// The parameters that get rows, in the file's order.
pub spec fn View.picked_names(self, names: [Text]) -> [Text] {
  measured_names(names).filter(name => if @only is some(only) { only.has(name) } else { true })
}

pub fn View.picked(self, header: Columns) -> List<Measured> {
  claim every pair in result { header.is_paired(pair) }
  claim result.map(pair => header.name_of(pair)) == @picked_names(header.names)

  only = @only else return header.measured()
  header.measured().filter(pair => only.has(header.names[pair.column]))
}
