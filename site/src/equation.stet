// How a comparison is written.
import ../../share/line { Count }
import ../../src/comparisons { Comparison }
import ./drawing { Counted }

pub view Equation(comparison: Comparison) {
  <span class="equation">
    <Counted count={poured(comparison)}/>
    " = "
    <Counted count={filled(comparison)}/>
  </span>
}

pub fn as_text(comparison: Comparison) -> Text {
  "{poured(comparison).text()} = {filled(comparison).text()}"
}

fn poured(comparison: Comparison) -> Count {
  Count { number: "{comparison.poured_count}", vessel: comparison.poured }
}

fn filled(comparison: Comparison) -> Count {
  Count { number: "{comparison.filled_count}", vessel: comparison.filled }
}
