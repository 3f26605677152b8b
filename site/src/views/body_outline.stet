// The client's body, with the time on each area. Like a sequence, it's drawn for one side and
// mirrored for the other.
import ../rules/anatomy { Area }
import ../rules/balance { AreaTime }
import ../rules/phrasing { clock }
import ../rules/sides { Side }
import ../times

// The distance from the spine to the outer end of the labels.
const edge = 156

table outline(area: Area) -> Literal {
  :head      => "M1 8C14 8 21 18 21 32C21 46 12 58 1 58Z"
  :neck      => "M1 61Q7 61 11 57L12 67Q13 70 16 72L10 77L1 78Z"
  :shoulder  => "M19 73C30 78 44 77 51 83C57 88 59 96 59 104L41 108C38 96 29 85 13 79Z"
  :chest     => "M12 82C26 88 36 98 38 110C38 122 36 132 34 140L12 140Z"
  :upper_arm => "M42 111L59 107C62 122 64 138 65 154L49 158C46 143 43 127 42 111Z"
  :back      => "M1 81L9 80L9 182L1 184Z"
  :belly     => "M12 143L33 143C31 155 31 166 34 176L12 181Z"
  :forearm   => "M49 161L66 157C71 173 74 193 76 212L65 215C59 198 52 180 49 161Z"
  :hip       => "M1 187L35 179C39 190 42 202 42 214L4 228L1 225Z"
  :hand      => "M65 218L77 215C83 220 88 228 88 232Q85 234 82 230C84 240 83 250 77 252C70 252 66 238 65 218Z"
  :thigh     => "M5 231L42 217C43 245 38 275 34 298L11 298C8 276 5 254 5 231Z"
  :knee      => "M11 301L34 301Q33 311 34 321L12 321Q12 311 11 301Z"
  :calf      => "M12 324L34 324C38 344 31 372 28 396L16 396C14 372 9 346 12 324Z"
  :foot      => "M16 399L28 399C29 408 38 416 39 423C38 428 20 428 15 425C13 418 15 408 16 399Z"
}

// Where the line under an area's label ends. No two are at nearly the same height.
table pointer(area: Area) -> (Int, Int) {
  :head      => (11, 36)
  :neck      => (7, 68)
  :shoulder  => (46, 92)
  :chest     => (25, 113)
  :upper_arm => (54, 133)
  :back      => (5, 153)
  :belly     => (22, 172)
  :forearm   => (66, 191)
  :hip       => (24, 210)
  :hand      => (75, 236)
  :thigh     => (23, 266)
  :knee      => (23, 311)
  :calf      => (23, 356)
  :foot      => (24, 417)
}

pub view BodyOutline() {
  live longest = times.totals.map(it => max(it.left, it.right)).max() else 0

  <svg viewBox="-160 0 320 434" role="group" aria-label="Time on each area of the client’s body">
    for side in Side.all key side {
      <g transform={flip(side)} aria-hidden="true">
        for time in times.totals key time.area {
          <Shape time={time} side={side} longest={@longest}/>
        }
      </g>
      for time in times.totals key time.area {
        if time.left + time.right > 0 { <Label time={time} side={side}/> }
      }
    }
  </svg>
}

fn flip(side: Side) -> Literal {
  if side == :left { "scale(-1 1)" } else { "scale(1 1)" }
}

// The longer an area is worked, the deeper its color. A keyboard reaches it through its label.
view Shape(time: AreaTime, side: Side, longest: Int) {
  seconds = time.on(side)

  <path
    role="presentation"
    class="area"
    class.timed={seconds > 0}
    class.uneven={time.left != time.right}
    class.lit={times.spotlight == time.area}
    d={outline(time.area)}
    fill-opacity={if seconds == 0 { 0.1 } else { 0.3 + 0.65 * F64(seconds) / F64(longest) }}
    on.click={times.toggle_spotlight(time.area)}
  />
}

view Label(time: AreaTime, side: Side) {
  (x, y) = pointer(time.area)
  outward = if side == :left { -1 } else { 1 }

  <g
    class="label {side.name}"
    class.uneven={time.left != time.right}
    role="button"
    tabindex="0"
    aria-label="{side.title} {time.area.label}, {clock(time.on(side))}"
    aria-pressed={times.spotlight == time.area}
    on.click={times.toggle_spotlight(time.area)}
    on.keydown.enter={times.toggle_spotlight(time.area)}
    on.keydown.space.prevent={times.toggle_spotlight(time.area)}
  >
    <rect x={if side == :left { -edge } else { edge - 70 }} y={y - 17} width="70" height="19"/>
    <line x1={outward * x} y1={y} x2={outward * edge} y2={y}/>
    <circle cx={outward * x} cy={y} r="1.8"/>
    <text x={outward * edge} y={y - 4}>
      if side == :left {
        <tspan class="time">{clock(time.left)}</tspan> " {time.area.label}"
      } else {
        "{time.area.label} " <tspan class="time">{clock(time.right)}</tspan>
      }
    </text>
  </g>
}
