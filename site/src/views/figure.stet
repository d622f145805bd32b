// A singer on his swing. Lengths are in centimeters, and his chest is at the origin, since that's
// the point that the rules follow.
import ../rules/band { Singer }

pub type Mood = waiting | singing | posing

table skin(singer: Singer) -> Literal {
  :ash   => "#f6cfae"
  :benji => "#e9b584"
  :cruz  => "#c98a58"
  :dex   => "#f1c3a4"
  :eli   => "#8a5636"
}

// The whole swing, hanging from its hook. The angle is in radians, as the rules give it.
pub view Hanging(singer: Singer, length: F64, angle: F64, mood: Mood) {
  <g
    class="hanging"
    transform="translate({singer.hook} 0) rotate({(-angle.to_degrees()).to_fixed(2)})"
    data-singer={singer.name}
  >
    <line class="rope" y2={length - 112.0} stroke={singer.color}/>
    <g class="rider" transform="translate(0 {length})">
      <path class="rope" d="M -33 36 V -66 L 0 -112 L 33 -66 V 36" stroke={singer.color}/>
      <Body singer={singer} mood={mood}/>
    </g>
  </g>
}

view Body(singer: Singer, mood: Mood) {
  <rect x="-39" y="31" width="78" height="9" rx="4" fill={singer.color}/>
  <g class="legs" class.kicking={mood == :singing}>
    <path class="trousers" d="M -10 28 L -14 48 L -12 68 M 10 28 L 14 48 L 12 68"/>
    <path class="shoes" d="M -11 76 h -9 M 11 76 h 9" stroke={singer.color}/>
  </g>
  <path class="sleeve" d="M -17 -15 L -30 -4 L -33 -24"/>
  <circle cx="-33" cy="-28" r="6" fill={skin(singer)}/>
  <path class="jacket" d="M -20 -15 q 0 -8 9 -9 h 22 q 9 1 9 9 l -2 44 h -36 Z"/>
  <path d="M -10 -24 h 20 l -3 53 h -14 Z" fill={singer.color}/>
  <g transform="translate(0 -46)"><Head singer={singer} mood={mood}/></g>
  if mood == :posing {
    <path class="sleeve" d="M 17 -16 L 38 -32 L 50 -54"/>
    <path class="finger" d="M 52 -61 l -2 -13 M 55 -60 l 9 -9" stroke={skin(singer)}/>
    <circle cx="53" cy="-59" r="6" fill={skin(singer)}/>
  } else {
    <path class="sleeve" d="M 17 -15 L 29 2 L 20 -10"/>
    <path class="microphone" d="M 19 -10 L 13 -25"/>
    <circle cx="12" cy="-27" r="5" fill="#9aa0b5"/>
    <circle cx="18" cy="-12" r="6" fill={skin(singer)}/>
  }
}

// A face on its own, for a button or a caption.
pub view Portrait(singer: Singer) {
  <svg class="portrait" viewBox="-36 -42 72 72" aria-hidden="true">
    <Head singer={singer} mood={:waiting}/>
  </svg>
}

view Head(singer: Singer, mood: Mood) {
  <ellipse cy="2" rx="26" ry="5" fill={skin(singer)}/>
  <circle r="23" fill={skin(singer)}/>
  <path class="eyes" d="M -8 0 v 3 M 8 0 v 3"/>
  if mood == :singing {
    <ellipse class="mouth" cy="13" rx="4.5" ry="5"/>
  } else {
    <path class="smile" d="M -8 10 q 8 11 16 0 Z"/>
  }
  <Hair singer={singer}/>
}

view Hair(singer: Singer) {
  match singer {
    :ash => <path
      fill="#e3b341"
      d="M 0 -20 C -4 -8 -14 -2 -26 6 C -32 -24 -12 -33 0 -27 C 12 -33 32 -24 26 6 C 14 -2 4 -8 0 -20"
    />
    :benji => {
      <path fill="#7a4423" d="M -24 -8 h 48 l -2 8 l -6 -5 h -32 l -6 5 Z"/>
      <path fill={singer.color} d="M -24 -8 a 24 22 0 0 1 48 -4 l 12 2 q 1 4 -4 4 Z"/>
    }
    :cruz => <path
      fill="#4a2c22"
      d="M -24 0 C -30 -22 -18 -30 -8 -33 C 6 -40 22 -38 30 -30 C 26 -28 30 -12 24 0 C 20 -6 19 -10 17 -13 C 4 -8 -10 -16 -17 -13 C -19 -9 -21 -5 -24 0"
    />
    :dex => {
      <path
        fill="#f4f0ff"
        d="M -24 -4 l -6 -20 l 11 4 l -1 -16 l 11 9 l 7 -15 l 7 14 l 12 -10 l 1 16 l 12 -3 l -6 21 q -24 -17 -48 0"
      />
      <path
        class="shades"
        d="M -20 -4 h 40 q 0 11 -9 11 q -8 0 -10 -7 h -2 q -2 7 -10 7 q -9 0 -9 -11"
      />
    }
    :eli => {
      <path
        fill="#3a2620"
        d="M -24 -8 a 9 9 0 0 1 2 -17 a 11 11 0 0 1 14 -9 a 11 11 0 0 1 16 0 a 11 11 0 0 1 14 9 a 9 9 0 0 1 2 17 Z"
      />
      <path fill={singer.color} d="M -23 -14 q 23 -7 46 0 l 1 8 q -24 -7 -48 0 Z"/>
    }
  }
}
