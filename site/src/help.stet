// The sheet that explains the game.
import widgets/shortcuts
import ./commands
import ./game

pub view Help() {
  <hgroup>
    <p>"Get the ball into the cup on the last rock"</p>
    <h2>"How to play"</h2>
  </hgroup>
  <div class="rules">
    <Rule title="One tap, one kick">
      "You can't aim. Each stroke speeds the ball along its path by the same amount, which raises "
      "the opposite side of its orbit."
    </Rule>
    <Rule title="Two lines">
      "The dots show where the ball will go if it's left alone, and crowd together where it's "
      "slow. The thin line shows where a tap would send it."
    </Rule>
    <Rule title="One rock at a time">
      "Only the rock in the lit zone pulls the ball. Cross a straight gate, and its neighbor takes "
      "over. Land on a rock, and it tees you up again."
    </Rule>
    <Rule title="Dust is the sand trap">
      "It slows the ball and lowers its orbit. That can spoil a hop, but it's also your way down "
      "to the cup."
    </Rule>
    <Rule title="Out of bounds">
      "A ball that leaves the fairway goes back to the last rock that it touched. There's no "
      "penalty, but the strokes that you took still count."
    </Rule>
    <Rule title="Beating par">
      "Par is two strokes for each hop, and one for the cup. To save some, swing past a rock, or "
      "land so that the ball rolls in."
    </Rule>
    <Rule title="A rival">
      "Finish a round, and its card has a link that challenges a friend to beat it. Without a "
      "challenge, you play against your own best on the course. Your lead counts finished holes."
    </Rule>
    <Rule title="The ghost">
      "It's your rival's ball, on your clock, and it can't touch yours. It leaves a number at each "
      "stroke, and faint arcs on a hole's card. G, or the ghost button, hides and shows it."
    </Rule>
  </div>
  <p>"Enter presses buttons. On the main screen, Space is always a stroke."</p>
  <details class="wide-only">
    <summary>"Keys"</summary>
    <shortcuts.Sheet commands={commands.all}/>
  </details>
  <footer>
    <button class="primary" autofocus on.click={game.close_sheet()}>"Play on"</button>
  </footer>
}

view Rule(title: Str, children: view()) {
  <div>
    <h3>{title}</h3>
    <p>children()</p>
  </div>
}
