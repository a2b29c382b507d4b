// What each guest named, and what became of the dish.
import fields
import extra/data_table
import ./cast { guest_at }
import ./dance { Dance, player }
import ./dish { Sharing }
import ./gain { Gain }
import ./masks { Seat, all_seats }
import ./words

data NamingRow { guest: Text, named: Text, chips: Int }
pub NamingRow is fields.Fields

pub view NamingResult(dance: Dance) {
  live rows = all_seats.map(seat => naming_row(dance, seat))
  live table = data_table.table(@rows, row => row.guest, naming_columns())

  <div class="naming-result">
    <data_table.Table table={@table} label="The namings" cards={false}>
      view cell(row, field) {
        if field == "chips" { <Gain chips={row.chips}/> } else { "{@table.cell_text(row, field)}" }
      }
    </data_table.Table>
    <p class="shares">"{describe_shares(dance.sharing())} {describe_rest(dance.sharing())}"</p>
  </div>
}

// On a phone the table of namings is far down the page, so this gives the player's beside the dish.
pub view OwnNaming(dance: Dance) {
  if dance.naming is :made(_) {
    <strong class="own-naming">{describe_own_naming(dance)}</strong>
  }
}

fn describe_own_naming(dance: Dance) -> Text {
  call = dance.call_of(player)
  if call == :passed { return "You passed the naming" }
  "Your naming was {call.name}: {words.signed(dance.sharing().naming_gain(player))}"
}

fn naming_columns() -> List<data_table.Column> {
  [
    data_table.column("guest", "Guest", sortable: false),
    data_table.column("named", "Named", sortable: false),
    data_table.column("chips", "Chips", sortable: false, numeric: true),
  ]
}

fn naming_row(dance: Dance, seat: Seat) -> NamingRow {
  NamingRow {
    guest: guest_at(seat).title,
    named: dance.named_by(seat).map(mask => "{mask.name()}, {dance.call_of(seat).name}")
      else "passed",
    chips: dance.sharing().naming_gain(seat),
  }
}

fn describe_shares(shared: Sharing) -> Text {
  match all_seats.filter(seat => shared.calls[seat] == :right) {
    [] => "Nobody named rightly."
    [seat] => "{words.does(seat, "take")} the dish of {shared.total}."
    sharers =>
      "{words.list_names(sharers)} take {shared.share} each from the dish of {shared.total}."
  }
}

fn describe_rest(shared: Sharing) -> Text {
  left = shared.last_split.sum()
  if left > 0 {
    parts = all_seats.map(seat => "{guest_at(seat).title} {shared.last_split[seat]}")
    return "The dish's last {if left == 1 { "chip is" } else { "{left} chips are" }} split: {parts.join(", ")}."
  }

  if shared.kept == 0 { return "Nothing stays in the dish." }
  "{shared.kept.with_noun("chip stays", "chips stay")} in the dish."
}
