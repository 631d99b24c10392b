// Each vessel is drawn in its own shape and color, since that's how cooks know them.
import ../../share/line { Count }
import ../../share/vessel { Color, Kind, Vessel }

// These are SVG paths in a square of 64. `lines` are handles and patterns, which aren't filled.
data Shape { body: Str, opening: Str, lines: Str }

fn shape_of(kind: Kind) -> Shape {
  match kind {
    :spoon => Shape {
      body: "M27 37 52 10q3-2 5 0t0 5L31 41q2 9-7 15-9 5-14 0t0-13q7-9 17-6Z",
      opening: "M24 41q4 5-2 11-6 4-9 1t1-9q5-5 10-3Z",
      lines: "",
    }
    :ladle => Shape {
      body: "M6 41q14-6 28-2L44 9q2-5 8-4t6 8l-4 1q0-4-3-4-2-1-3 2L39 42q0 16-16 16T6 41Z",
      opening: "M6 41a15.5 4 0 0 0 31 0 15.5 4 0 0 0-31 0Z",
      lines: "",
    }
    :cup => Shape {
      body: "M11 22v30q0 6 17 6t17-6V22Z",
      opening: "M11 22a17 4.5 0 0 0 34 0 17 4.5 0 0 0-34 0Z",
      lines: "M45 29h4q8 0 8 9t-12 10M11 32q17 7 34 0",
    }
    :bowl => Shape {
      body: "M4 29q1 19 18 25v4h20v-4q17-6 18-25Z",
      opening: "M4 29a28 6 0 0 0 56 0 28 6 0 0 0-56 0Z",
      lines: "M15 42h5v4h5v-3h5v4h4v-4h5v3h5v-4h5M22 54q10 2 20 0",
    }
    :jug => Shape {
      body: "M20 9 19 20 9 14l8 16-3 24q0 4 16 4t16-4L40 9Z",
      opening: "M20 9a10 3 0 0 0 20 0 10 3 0 0 0-20 0Z",
      lines: "M42 18q14-2 13 11T45 43M17 30q13 4 26 0M15 46q15 5 30 0",
    }
    :pot => Shape {
      body: "M8 28q-6 30 24 30t24-30Z",
      opening: "M8 28a24 5 0 0 0 48 0 24 5 0 0 0-48 0Z",
      lines: "M8 28C8-1 56-1 56 28M8 39q24 8 48 0",
    }
  }
}

// It always has its name beside it, so a screen reader skips it.
pub view Drawing(kind: Kind, color: Color, ...svg) {
  shape = shape_of(kind)

  <svg class="drawing" viewBox="0 0 64 64" aria-hidden="true" style.fill={color.paint} ...>
    <path d={shape.body}/>
    <path d={shape.opening}/>
    <path class="shade" d={shape.opening}/>
    <path class="lines" d={shape.lines}/>
  </svg>
}

// A vessel's name with a small drawing, for use within a line of text.
pub view VesselName(vessel: Vessel) {
  <span class="vessel-name">
    <Drawing kind={vessel.details.kind} color={vessel.details.color}/>
    {vessel.details.name}
  </span>
}

pub view Counted(count: Count) {
  <span class="count">
    <b>{count.number}</b>
    if count.vessel is some(vessel) { " × " <VesselName vessel={vessel}/> }
  </span>
}
