// The parts of the stage that have no effect on the game.
import ../rules/band { Singer }

pub const floor = 660

pub view Backdrop() {
  <defs>
    <radialGradient id="haze" cx="0.5" cy="0.85" r="0.75">
      <stop offset="0" stop-color="#5b1a78"/>
      <stop offset="0.55" stop-color="#251052"/>
      <stop offset="1" stop-color="#0e0827"/>
    </radialGradient>
    <linearGradient id="boards" x2="0" y2="1">
      <stop offset="0" stop-color="#b03a9a"/>
      <stop offset="1" stop-color="#3a1466"/>
    </linearGradient>
    <linearGradient id="beam" x2="0" y2="1">
      <stop offset="0" stop-color="#ff9ad5" stop-opacity="0"/>
      <stop offset="1" stop-color="#ffd9f0" stop-opacity="0.3"/>
    </linearGradient>
    <pattern id="bulbs" width="20" height="20" patternUnits="userSpaceOnUse">
      <circle cx="10" cy="10" r="4" fill="#ff6fae"/>
    </pattern>
  </defs>
  <rect x="-800" y="-70" width="1600" height="820" fill="url(#haze)"/>
  <path
    class="heart"
    fill="url(#bulbs)"
    d="M 0 620 C -480 340 -330 20 -110 70 C -50 85 -15 130 0 170 C 15 130 50 85 110 70 C 330 20 480 340 0 620"
  />
  for i, x in [-690, -420, 420, 690] key i {
    <g transform="translate({x} {floor})">
      <path
        class="beam"
        style.animation-delay="{i * -1700}ms"
        fill="url(#beam)"
        d="M -10 0 L -120 -740 H 120 L 10 0 Z"
      />
      <rect class="lamp" x="-17" y="-16" width="34" height="22" rx="6"/>
    </g>
  }
  <rect x="-800" y={floor} width="1600" height="90" fill="url(#boards)"/>
  <path class="edge" d="M -800 {floor} H 800"/>
}

pub view Truss() {
  <path
    class="truss"
    d="M -800 -52 H 800 M -800 -10 H 800 M -800 -10{" l 20 -42 l 20 42".repeat(40)}"
  />
  for singer in Singer.all {
    <circle class="hook" cx={singer.hook} r="9" stroke={singer.color}/>
  }
}

pub view Crowd(is_cheering: Bool) {
  <g class="crowd" class.cheering={is_cheering}>
    for row in 0..3 {
      <g class="fans" style.animation-delay="{row * -170}ms">
        for column in 0..11 { <Fan number={column * 3 + row}/> }
      </g>
    }
  </g>
}

// The remainders give each fan a height and a place that look random, but never change.
view Fan(number: Int) {
  <g transform="translate({number * 50 - 800 + number * 7 % 19} {712 + number * 11 % 23})">
    <circle r="19"/>
    <rect x="-30" y="17" width="60" height="60" rx="20"/>
    if number % 5 != 2 and number % 2 == 0 {
      <path class="arm" d="M 22 28 L 33 -26"/>
      <path
        class="glowstick"
        d="M 33 -30 l {number % 3 * 9 - 9} -24"
        stroke={Singer.all[number % 5].color}
      />
    }
  </g>
}
