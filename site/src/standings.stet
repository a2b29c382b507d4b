// Who is ahead, and how each dance went. After the last dance, this is the end of the game.
import fields
import extra/data_table
import widgets/dialog
import ./cast { Guest, guest_at }
import ./dance { Dance, player }
import ./gain { Gain }
import ./masks { all_seats }
import ./outlook { Outlook }
import ./portrait { Portrait }
import ./words

data LedgerRow { dance: Int, mask: Text, you: Int, contessa: Int, harlequin: Int, doctor: Int }
pub LedgerRow is fields.Fields

pub view Standings(outlook: Outlook, on.close, on.restart) {
  live finished = outlook.finished_dances()

  <dialog.Dialog class="standings" aria-label="The standings" on.close={on.close()}>
    <h2 class="headline" tabindex="-1" autofocus>{headline(outlook)}</h2>
    <Podium outlook={outlook}/>
    <Ledger dances={@finished}/>
    if not @finished.is_empty() { <p class="guesses">{describe_guesses(@finished)}</p> }
    <footer>
      <button on.click={on.close()}>"Close"</button>
      <button class.primary={outlook.is_over} on.click={on.restart()}>"Start a new ball"</button>
    </footer>
  </dialog.Dialog>
}

fn headline(outlook: Outlook) -> Text {
  if not outlook.is_over { return "The night so far" }
  leaders = outlook.winners
  if leaders.size > 1 { return "{words.list_names(leaders)} share the night" }
  "{words.does(leaders[0], "win")} the night"
}

fn describe_guesses(finished: [Dance]) -> Text {
  if finished.all(dance => dance.guess is none) { return "You made no guesses." }
  right_guesses = finished.count(dance => dance.is_guess_right())
  "You guessed your mask in {right_guesses} of {finished.size.with_noun("dance", "dances")}."
}

view Podium(outlook: Outlook) {
  <ol class="podium">
    for seat in all_seats.sorted_by(it => -outlook.purses[it]) {
      has_won = outlook.winners.has(seat)
      <li class.winner={has_won}>
        <Portrait
          guest={guest_at(seat)}
          mask={outlook.mask_at(seat)}
          mood={if has_won { :glad } else { :calm }}
        />
        <span class="standing">"{guest_at(seat).title} " <b>"{outlook.purses[seat]}"</b></span>
      </li>
    }
  </ol>
}

view Ledger(dances: List<Dance>) {
  live rows = List.filled_by(dances.size, i => ledger_row(i + 1, dances[i]))
  live table = data_table.table(@rows, row => "{row.dance}", ledger_columns())

  <data_table.Table
    table={@table}
    label="Chips won and lost"
    empty="No dance has finished yet."
    cards={false}
  >
    view cell(row, field) {
      text = @table.cell_text(row, field)
      if field != "dance" and text.to_int() is some(chips) {
        <Gain chips={chips}/>
      } else {
        "{text}"
      }
    }
  </data_table.Table>
}

fn ledger_columns() -> List<data_table.Column> {
  gains = Guest.all.map(
    guest => data_table.column(guest.name, guest.title, sortable: false, numeric: true)
  )
  [
    data_table.column("dance", "Dance", sortable: false),
    data_table.column("mask", "You wore", sortable: false),
  ] + gains
}

fn ledger_row(number: Int, dance: Dance) -> LedgerRow {
  LedgerRow {
    dance: number,
    mask: dance.deal.worn[player].name() + (if dance.is_guess_right() { " ✓" } else { "" }),
    you: dance.gain(0),
    contessa: dance.gain(1),
    harlequin: dance.gain(2),
    doctor: dance.gain(3),
  }
}
