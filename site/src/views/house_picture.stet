// A picture of the house in one minute. It only illustrates the figures that are beside it.
import ../rules/thermostat { Minute }

const stars = [
  (18, -12), (44, 34), (70, 2), (104, 24), (136, -18), (160, 38), (186, -4), (24, 58), (190, 62),
]

// Each of these runs from 0 to 1: how much of the night has gone, how light the sky is, and how
// warm the room is between the coolest setting and the wake-up temperature.
pub view HousePicture(minute: Minute, progress: F64, daylight: F64, warmth: F64) {
  <svg viewBox="0 -30 200 170" aria-hidden="true">
    <Sky progress={progress} daylight={daylight}/>
    <path class="ground" d="M0 122 Q60 114 110 119 T200 116 V140 H0 Z"/>
    <g class="leaks" class.still={minute.leak <= 0}>
      <path d="M88 56 q-7 -5 -5 -11 t-6 -11"/>
      <path d="M142 56 q7 -5 5 -11 t6 -11"/>
      <path d="M165 96 q6 -6 11 -3 t12 -5"/>
    </g>
    <path class="cool-room" d="M72 124 V78 L115 46 L158 78 V124 Z"/>
    <path class="warm-room" d="M72 124 V78 L115 46 L158 78 V124 Z" opacity={warmth}/>
    <path class="walls" d="M72 78 V124 H158 V78 M64 84 L115 46 L166 84"/>
    <path class="bed" d="M118 104 V122 M118 116 H151 V122 M123 111 h4 M132 111 h13 q5 0 6 5"/>
    <rect class="window" x="108" y="66" width="14" height="14" rx="2"/>
    <g class="backup" class.on={minute.backup_heat > 0}>
      <rect x="79" y="100" width="30" height="20" rx="3"/>
      <path d="M83 115 l3.7 -10 l3.7 10 l3.7 -10 l3.7 10 l3.7 -10 l3.7 10"/>
    </g>
    <g class="pump" class.on={minute.pump_heat > 0}>
      <path class="pipe" d="M52 112 H78"/>
      <rect x="20" y="97" width="32" height="27" rx="3"/>
      <circle cx="36" cy="110.5" r="10"/>
      <path class="fan" d="M36 103.5 v14 M29 110.5 h14"/>
    </g>
  </svg>
}

view Sky(progress: F64, daylight: F64) {
  <linearGradient id="dawn" x2="0" y2="1">
    <stop offset="0" stop-color="#4a72b8"/>
    <stop offset="1" stop-color="#f3b98c"/>
  </linearGradient>
  <rect class="sky" y="-30" width="200" height="170"/>
  <g opacity={1.0 - daylight}>
    for index, (x, y) in stars key index { <circle class="star" cx={x} cy={y} r="0.9"/> }
  </g>
  <rect y="-30" width="200" height="170" fill="url(#dawn)" opacity={daylight}/>
  <circle
    class="moon"
    cx={24.0 + 170.0 * progress}
    cy={20.0 - 30.0 * (progress * 3.14).sin()}
    r="7"
    opacity={1.0 - daylight}
  />
  <circle class="sun" cx="28" cy={140.0 - 76.0 * daylight} r="10" opacity={daylight}/>
}
