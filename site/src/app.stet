import icons { Icon }
import widgets/dialog
import widgets/tooltips
import ./ball { Ball, dance_count }
import ./commands
import ./dice
import ./evidence { Evidence }
import ./game
import ./host
import ./how_to_play { HowToPlay }
import ./invitation { Invitation, JoinBar }
import ./late_clicks { GuardedIfScrolled }
import ./mirror { Mirror }
import ./naming_bar { NamingBar }
import ./naming_result { OwnNaming }
import ./outlook { Outlook }
import ./playback
import ./replay
import ./replay_bar { ReplayBar }
import ./result { Result }
import ./rivals
import ./save_slot
import ./saved { SavedBall }
import ./scene { Scene }
import ./speech { Speech }
import ./stage { Stage }
import ./standings { Standings }
import ./thought_bubble { ThoughtBubble }
import ./truth_chart { TruthChart }
import ./wager_bar { WagerBar }
import ./wager_list { WagerList }
import ./words

// No handler or task deals the masks but by way of the host. A save is read back as it was dealt.
claim never uses Ball.new except [host.new_ball, SavedBall.restore]
claim never uses Ball.begin_next_dance except [host.deal_next_dance, SavedBall.restore]

// Nor does any wager for a rival, but by the host's one roll on her turn.
claim never uses Ball.play except [host.wager_for_rival, host.wager_for_player, SavedBall.restore]
claim never uses host.wager_for_rival except [game.take_rival_turn]
claim never uses game.take_rival_turn except [rivals.let_rivals_wager]

// Nor names for anyone, but by way of the host. Only an old save lets a dance go without a naming.
claim never uses Ball.make_namings except [host.hold_naming, SavedBall.restore]
claim never uses Ball.skip_naming except [SavedBall.restore]

// Nothing else charges for a whisper. And no belief is worked out but for a whisper that was paid
// for, a rival's own choice, or the replay.
claim never uses Ball.buy_whisper except [game.buy_whisper, SavedBall.restore]

claim never uses Evidence.belief except [
  Outlook.whisper,
  host.wager_for_rival,
  host.hold_naming,
  replay.frames_of,
]

// There's one way to save, so that every change takes the same care over other tabs' play.
claim never uses Storage.set except [save_slot.store, dice.bring_here]
claim never uses save_slot.store except [save_slot.save]

view Page() {
  if save_slot.is_loading {
    <div class="blank"></div>
    return
  }

  <div class="page" on.keydown={commands.hear_key(event)}>
    <Masthead/>
    <main on.pointerdown={late_clicks.note_press()}><Floor/><Sidebar/></main>
    match commands.overlay {
      some(:rules) => <HowToPlay on.close={commands.close_overlay()}/>
      some(:standings) => <Standings
        outlook={game.outlook}
        on.close={commands.close_overlay()}
        on.restart={commands.restart()}
      />
      none => {}
    }
    <dialog.ConfirmDialog/>
    <tooltips.Tooltips/>
  </div>
}

view Masthead() {
  <header id="masthead" class.beside-dock={game.phase == :unmasked}>
    <h1>"The Mask You Wear"</h1>
    <p class="progress">"Dance {game.outlook.past.size + 1} of {dance_count}"</p>
    <GuardedIfScrolled>
      <button class="ghost" aria-label="Standings" on.click={commands.run(:open(:standings))}>
        <Icon name={icons.crown}/><span class="wide-only">"Standings"</span>
      </button>
      <button class="ghost" aria-label="How to play" on.click={commands.run(:open(:rules))}>
        <Icon name={icons.circle_question_mark}/><span class="wide-only">"How to play"</span>
      </button>
    </GuardedIfScrolled>
  </header>
}

view Floor() {
  <div class="scene">
    <Stage scene={Scene(game.outlook, playback.frame?.move_count)}>
      view overhead(seat) {
        if playback.frame is some(frame) and game.outlook.mask_at(seat) is some(worn) {
          <ThoughtBubble frame={frame} seat={seat} worn={worn}/>
        } else {
          <Speech betting={game.outlook.betting} seat={seat}/>
        }
      }
      view beside_dish() {
        if game.outlook.unmasked is some(dance) { <OwnNaming dance={dance}/> }
      }
    </Stage>
    <div class="controls">
      match game.phase {
        :invitation => <JoinBar on.join={game.begin()}/>
        :betting => <WagerBar betting={game.outlook.betting} on.wager={game.wager(value)}/>
        :naming => <NamingBar outlook={game.outlook} on.choose={game.choose(value)}/>
        :unmasked => if game.outlook.unmasked is some(dance) {
          <GuardedIfScrolled>
            <ReplayBar verdict={words.describe_showdown(dance)}/>
          </GuardedIfScrolled>
        }
      }
    </div>
  </div>
}

view Sidebar() {
  <aside>
    match game.phase {
      :invitation => <Invitation/>
      :betting | :naming => {
        <Mirror outlook={game.outlook} on.guess={game.try_on(value)} on.buy={game.buy_whisper()}/>
        <WagerList betting={game.outlook.betting}/>
      }
      :unmasked => if game.outlook.unmasked is some(dance) {
        <Result dance={dance} is_last={game.outlook.is_over} on.next={commands.run(:go_on)}/>
        <TruthChart
          frames={playback.frames}
          deal={dance.deal}
          position={playback.marked_position}
          on.seek={playback.seek(value)}
        />
      }
    }
  </aside>
}
