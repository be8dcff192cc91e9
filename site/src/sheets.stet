// The sheets of paper that open over the hole.
import icons { Icon }
import widgets/dialog
import ./challenge { Challenge }
import ./courses { Courses }
import ./game
import ./help { Help }
import ./hole_card { HoleCard }
import ./input
import ./rivalry
import ./round_card { RoundCard }
import ./rules/course { HoleNumber }
import ./waiting { Waiting }

pub view Sheets() {
  match game.sheet {
    some(:hole_card(number)) => <HoleSheet number={number}/>
    some(:round_card) => <Paper label="Card for the round"><RoundCard/></Paper>
    some(:courses) => <Paper label="Courses"><Courses/></Paper>
    some(:help) => <Paper label="Help"><Help/></Paper>
    some(:waiting) => <Paper label="Waiting"><Waiting/></Paper>
    some(:challenge) => <Paper label="Challenge"><Challenge/></Paper>
    none => {}
  }
}

view HoleSheet(number: HoleNumber) {
  play = game.round.play_of(number) else return

  is_just_finished = number == game.round.number() and play.is_holed()

  <Paper label="Card for the hole">
    <HoleCard number={number} play={play} opponent={rivalry.opponent}/>
    <footer>
      if is_just_finished {
        <button on.click={game.ask_to_restart_hole()}>"Restart the hole"</button>
      }
      if is_just_finished and not game.round.is_over() {
        <button class="primary" autofocus on.click={game.next_hole()}>"Next hole"</button>
      } else {
        <button class="primary" autofocus on.click={game.open_sheet(:round_card)}>
          "See the whole round"
        </button>
      }
    </footer>
  </Paper>
}

view Paper(label: Literal, children: view()) {
  // The page outside a sheet doesn't hear the pointer go down in it.
  <dialog.Dialog
    class="paper light"
    aria-label={label}
    on.close={game.close_sheet()}
    on.pointerdown={input.hear_down(event)}
  >
    <button class="ghost icon close" aria-label="Close" on.click={game.close_sheet()}>
      <Icon name={icons.x}/>
    </button>
    children()
  </dialog.Dialog>
}
