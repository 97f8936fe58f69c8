import ./definition
import ./design { Design }
import ./ucd { Categories }

// Reads a design whose lines are separated by " / ".
pub fn design_of(lines: Str) -> Design {
  definition.parse(lines.replace(" / ", "\n"), Categories.load())
}
