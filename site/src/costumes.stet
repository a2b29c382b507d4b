// Each guest's clothes and hat, which are drawn behind the face in a box of 200 by 260.
import ./cast { Guest }

const shoulders = "M12 260C14 214 48 200 82 192H118C152 200 186 214 188 260Z"

pub view Costume(guest: Guest) {
  match guest {
    :you => <Stranger/>
    :contessa => <Contessa/>
    :harlequin => <Harlequin/>
    :doctor => <Doctor/>
  }
}

view Stranger() {
  <path d={shoulders} fill="#4b3d7a"/>
  <path
    d="M100 250 44 204 38 150 76 176H124L162 150 156 204Z"
    fill="#2a2050"
    stroke="#e9c46f"
    stroke-width="1.5"
  />
  <path d="M80 176H120L114 214 100 246 86 214Z" fill="#f4ecdc"/>
  <path
    d="M88 210Q100 220 112 210M92 224Q100 231 108 224"
    fill="none"
    stroke="#c9bda6"
    stroke-width="2"
  />
  <circle cx="100" cy="198" r="6" fill="#e9c46f"/>
  <ellipse cx="100" cy="122" rx="47" ry="48" fill="#2b1a17"/>
  <path
    d="M10 78Q40 72 56 46 100 8 144 46 160 72 190 78 160 108 100 96 40 108 10 78Z"
    fill="#2a2050"
    stroke="#e9c46f"
    stroke-width="3"
    stroke-linejoin="round"
  />
}

view Contessa() {
  <path d="M116 44Q128 0 176 6 164 40 116 44Z" fill="#f0b6d8"/>
  <g fill="#ece4f0" stroke="#c4b5d1" stroke-width="1.5">
    <ellipse cx="100" cy="72" rx="46" ry="56"/>
    for (reach, y, r) in [(36, 56, 15), (44, 80, 17), (47, 108, 17), (46, 138, 14), (44, 160, 11)]
        key y {
      <circle cx={100 - reach} cy={y} r={r}/>
      <circle cx={100 + reach} cy={y} r={r}/>
    }
  </g>
  <path class="pearls" d="M68 38Q100 60 132 38" stroke="#e9c46f"/>
  <path class="skin" d="M86 170H114V192Q122 204 160 214V260H40V214Q78 204 86 192Z"/>
  <path d="M14 260Q10 212 46 208 70 244 100 244T154 208Q190 212 186 260Z" fill="#a8558f"/>
  <path class="pearls" d="M46 209Q70 244 100 244T154 209" stroke="#f0b6d8"/>
  <path class="pearls" d="M82 196Q100 222 118 196" stroke="white"/>
}

view Harlequin() {
  <path d={shoulders} fill="#5b2d86"/>
  for x in [40, 70, 100, 130, 160] {
    <path d="M{x} 216l15 22-15 22-15-22Z" fill="#ee9338"/>
  }
  <Ruff/>
  <path d="M76 88Q70 30 122 14 108 46 126 88Z" fill="#f4d27c"/>
  <path d="M58 116Q50 62 14 74 30 26 70 48 94 62 100 96Z" fill="#ee9338"/>
  <path d="M142 116Q150 62 186 74 170 26 130 48 106 62 100 96Z" fill="#8347b8"/>
  for (x, y) in [(13, 79), (126, 13), (187, 79)] key x {
    <circle cx={x} cy={y} r="7" fill="#ffe9a8" stroke="#a67c22" stroke-width="1.5"/>
  }
}

view Doctor() {
  <path d={shoulders} fill="#34303f"/>
  <path class="pearls" d="M50 206Q100 280 150 206" stroke="#e9c46f"/>
  <circle cx="100" cy="246" r="10" fill="#e9c46f" stroke="#a67c22" stroke-width="2"/>
  <path d="M78 178 58 208 92 220 100 196 108 220 142 208 122 178Z" fill="#f4ecdc"/>
  <path d="M54 110Q46 170 76 190L100 216 124 190Q154 170 146 110Z" fill="#bdb8c4"/>
  <g fill="#34303f" stroke="#6b6480" stroke-width="1.5">
    <ellipse cx="100" cy="88" rx="88" ry="18"/>
    <path d="M58 84 66 26Q100 14 134 26L142 84Z"/>
  </g>
  <path d="M61 62H139L141 78H59Z" fill="#a67c22"/>
}

view Ruff() {
  <g fill="#f4ecdc" stroke="#c9bda6" stroke-width="1.5">
    for angle in [-80, 80, -54, 54, -27, 27, 0] {
      <ellipse cx="100" cy="197" rx="13" ry="22" transform="rotate({angle} 100 164)"/>
    }
  </g>
}
