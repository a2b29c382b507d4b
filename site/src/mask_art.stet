// A mask, drawn about the point between its eyes.
import ./masks { Color, Mask }

// Each color has a crest of its own shape, for those who can't tell the colors apart.
table crest_outline(color: Color?) -> Str {
  some(:ruby) => "M0-28 26 0 0 28-26 0Z"
  some(:jade) => "M-19-20H19V4Q19 18 0 25-19 18-19 4Z"
  else        => "M-21 0a21 21 0 1 0 42 0a21 21 0 1 0-42 0Z"
}

// None is a mask that can't be seen.
pub view MaskArt(mask: Mask?, is_guess: Bool = false) {
  <g
    class="mask {if mask is some(known) { known.color().name } else { "unknown" }}"
    class.guessed={is_guess}
  >
    <path class="feather" d="M40-18Q48-46 72-52 70-26 50-8ZM-40-18Q-48-46-72-52-70-26-50-8Z"/>
    <path
      class="silk"
      fill-rule="evenodd"
      d="M0-20C14-26 34-22 58-28 58-2 48 22 26 22 14 22 8 11 0 11S-14 22-26 22C-48 22-58-2-58-28-34-22-14-26 0-20ZM9 3Q20-12 37-4 28 13 9 3ZM-9 3Q-20-12-37-4-28 13-9 3Z"
    />
    <path class="filigree" d="M20 15Q44 17 51-18M-20 15Q-44 17-51-18"/>
    <g transform="translate(0 -34)">
      <path class="crest" d={crest_outline(mask?.color())}/>
      <text class="rank" y="11">
        if mask is some(known) { "{known.rank}" }
        if mask is none or is_guess { "?" }
      </text>
    </g>
  </g>
}

pub view MaskIcon(mask: Mask?) {
  <svg viewBox="-75 -65 150 90" aria-hidden="true"><MaskArt mask={mask}/></svg>
}
