import ./cast { Guest }
import ./costumes { Costume }
import ./mask_art { MaskArt }
import ./masks { Mask }

pub table Mood | mouth: Str {
  calm         | "M88 161Q100 166 112 161Q100 170 88 161Z"
  sly          | "M87 162Q102 165 115 156Q106 173 87 162Z"
  glad         | "M85 158Q100 162 115 158Q100 182 85 158Z"
  glum         | "M89 166Q100 156 111 166Q100 162 89 166Z"
}

// `gaze` is -1 to look left, 0 to look ahead and 1 to look right.
pub view Portrait(guest: Guest, mask: Mask?, mood: Mood, is_guess: Bool = false, gaze: Int = 0) {
  <svg
    class="portrait {guest.name}"
    viewBox="0 0 200 260"
    role="img"
    aria-label="{guest.title}: {if is_guess { "perhaps " } else { "" }}{mask?.name() else "a hidden mask"}"
  >
    <Costume guest={guest}/>
    <ellipse class="face" cx="100" cy="130" rx="41" ry="52"/>
    <path class="nose" d="M94 148Q100 153 106 148"/>
    <path class="mouth" d={mood.mouth}/>
    for x in [78, 122] {
      <ellipse cx={x} cy="122" rx="16" ry="9" fill="#fffaf0"/>
      <circle class="pupil" cx={x} cy="122" r="5.5" style.translate="{gaze * 4}px 0"/>
    }
    <g transform="translate(100 122)">
      <g class="worn" key={mask?.rank else 0}><MaskArt mask={mask} is_guess={is_guess}/></g>
    </g>
  </svg>
}
