// Chips won or lost, as the namings and the standings list them.
import ./words

pub view Gain(chips: Int) {
  if chips > 0 { <b>{words.signed(chips)}</b> } else { "{words.signed(chips)}" }
}
