// The room behind the guests, which is only decoration.

pub view Ballroom() {
  <svg viewBox="0 0 1000 460" preserveAspectRatio="xMidYMin slice" aria-hidden="true">
    <defs>
      <linearGradient id="sky" x2="0" y2="1">
        <stop offset="0" stop-color="#121238"/>
        <stop offset="1" stop-color="#6a3c78"/>
      </linearGradient>
      <radialGradient id="candlelight">
        <stop offset="0" stop-color="#ffd98a" stop-opacity="0.4"/>
        <stop offset="1" stop-color="#ffd98a" stop-opacity="0"/>
      </radialGradient>
    </defs>
    for x in [125, 375, 625, 875] { <Arch x={x}/> }
    <path d="M905 96a24 24 0 1 0 22 34 20 20 0 0 1-22-34Z" fill="#f6ecc9"/>
    for x in [0, 250, 500, 750] {
      <path class="swag" d="M{x} 0Q{x + 125} 76 {x + 250} 0Z"/>
    }
    for x in [250, 500, 750] {
      <Chandelier x={x} y={if x == 500 { 84 } else { 104 }}/>
    }
  </svg>
}

view Arch(x: Int) {
  <g transform="translate({x} 0)">
    <path d="M-88 460V146a88 88 0 0 1 176 0V460Z" fill="url(#sky)"/>
    <path
      class="tracery"
      d="M-88 460V146a88 88 0 0 1 176 0V460M0 460V190a44 44 0 0 0-88 0M0 190a44 44 0 0 1 88 0"
    />
    for star in 1..=9 {
      <circle
        cx={(star * star * 37 + x) % 130 - 65}
        cy={92 + (star * 53 + x) % 170}
        r="1.1"
        fill="#fff9"
      />
    }
  </g>
}

view Chandelier(x: Int, y: Int) {
  <g transform="translate({x} {y})">
    <circle r="120" cy="-16" fill="url(#candlelight)"/>
    <path class="brass" d="M0-110V24"/>
    for reach in [-54, -28, 28, 54] {
      <path class="brass" d="M0 4Q{reach} 34 {reach}-6m-6 0h12"/>
      <path d="M{reach}-8v-15" stroke="#fbf3df" stroke-width="4"/>
      <ellipse cx={reach} cy="-30" rx="3" ry="6" fill="#ffdf8e"/>
      <path d="M{reach * 3 / 4} 20l3 7-3 7-3-7Z" fill="#e8dcffaa"/>
    }
    <path d="M0 24l5 10-5 11-5-11Z" fill="#e8dcffaa"/>
  </g>
}
