// The four guests, in the order of their seats.
import ./masks { Seat }

pub table Guest | title: Str  | habit: Str {
  you           | "You"       | "A stranger here"
  contessa      | "Contessa"  | "Rarely bluffs"
  harlequin     | "Harlequin" | "Loves a bluff"
  doctor        | "Doctor"    | "Plays the odds"
}

pub fn guest_at(seat: Seat) -> Guest { Guest.all[seat] }
