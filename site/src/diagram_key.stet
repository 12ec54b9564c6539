// What the marks on a diagram mean.
import ./draw/diagram { defender_blue, miss_orange, pink, slate, target_violet }
import ./draw/pen { chalk, frost, gold, scarlet }
import ./rules/game { Outcome }

// Each is a path in a square of 14, for the width of stroke that's given.
table Shape | path: Str                                     | width: F64 {
  disc      | "M7 7h0"                                      | 11.0
  ring      | "M2.5 7a4.5 4.5 0 0 0 9 0a4.5 4.5 0 0 0 -9 0" | 2.0
  cross     | "M3 3l8 8M11 3l-8 8"                          | 2.5
  dots      | "M1 7h1M6.5 7h1M12 7h1"                       | 1.5
  line      | "M1 7h12"                                     | 2.0
  band      | "M2.5 7h9"                                    | 5.0
  burst     | "M7 1v3M7 10v3M1 7h3M10 7h3M3 3l2 2M9 9l2 2M3 11l2 -2M9 5l2 -2" | 1.5
}

pub view DiagramKey(outcome: Outcome) {
  <ul class="key" aria-label="Key" style.background-color={slate}>
    <Entry shape={:disc} color={scarlet} meaning="You"/>
    <Entry shape={:dots} color={chalk} meaning="Your run"/>
    <Entry shape={:disc} color={defender_blue} meaning="Defender"/>
    <Entry shape={:ring} color={target_violet} meaning="Point chased"/>
    <Entry shape={:cross} color={frost} meaning="Frozen defender"/>
    <Entry shape={:line} color={chalk} meaning="Ball"/>
    <Entry shape={:band} color={gold} meaning="Ball in a pause"/>
    <Entry shape={:disc} color={chalk} meaning="Touch"/>
    <Entry shape={:burst} color={pink} meaning="Bounce"/>
    match outcome {
      :goal => <Entry shape={:burst} color={gold} meaning="Goal"/>
      :wide => <Entry shape={:ring} color={miss_orange} meaning="Wide"/>
      :tackled(_) => <Entry shape={:ring} color={miss_orange} meaning="Tackle"/>
    }
  </ul>
}

view Entry(shape: Shape, color: Literal, meaning: Str) {
  <li>
    <svg viewBox="0 0 14 14" aria-hidden="true">
      <path
        d={shape.path}
        fill="none"
        stroke={color}
        stroke-width={shape.width}
        stroke-linecap="round"
      />
    </svg>
    {meaning}
  </li>
}
