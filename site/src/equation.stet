// How a comparison is written.
import ../../src/comparisons { Comparison }
import ./drawing { VesselName }

pub view Equation(comparison: Comparison) {
  <span class="equation">
    <span><b>"{comparison.poured_count}"</b> " × " <VesselName vessel={comparison.poured}/></span>
    " = "
    <span><b>"{comparison.filled_count}"</b> " × " <VesselName vessel={comparison.filled}/></span>
  </span>
}

pub fn as_text(comparison: Comparison) -> Text {
  poured: Text = "{comparison.poured_count} × {comparison.poured.details.name}"
  "{poured} = {comparison.filled_count} × {comparison.filled.details.name}"
}
