// The buttons under the hole.
import icons { Icon }
import ./game { Pace }
import ./hints

pub view Controls() {
  <div class="controls">
    <div class="segmented" role="group" aria-label="Pace">
      <PaceButton pace={:paused} label="Pause"><Icon name={icons.pause}/></PaceButton>
      <PaceButton pace={:slow} label="Slow motion"><Icon name={icons.turtle}/></PaceButton>
      <PaceButton pace={:normal} label="Normal speed"><Icon name={icons.play}/></PaceButton>
      <PaceButton pace={:fast} label="Fast forward"><Icon name={icons.fast_forward}/></PaceButton>
    </div>
    <IconButton label="Restart the hole" on.click={game.ask_to_restart_hole()}>
      <Icon name={icons.rotate_ccw}/>
    </IconButton>
    <button
      class="ghost caddie"
      aria-pressed={hints.is_on}
      data-tip="Marks in gold where to tap, if there's a good shot"
      on.click={hints.toggle()}
    >
      "Caddie"
    </button>
    if game.play.is_holed() {
      <button class="primary stroke" on.click={game.show_card()}>"See the card"</button>
    } else {
      <StrokeButton/>
    }
  </div>
}

view StrokeButton() {
  <button
    class="primary stroke"
    class.now={hints.is_time_to_press}
    data-tip="Or tap anywhere on the hole"
    data-tip-keys="Space"
    on.click={game.press()}
    on.keydown.enter={if event.repeat { event.prevent_default() }}
  >
    "Stroke"
  </button>
}

view PaceButton(pace: Pace, label: Literal, children: view()) {
  <IconButton label={label} aria-pressed={game.pace == pace} on.click={game.toggle_pace(pace)}>
    children()
  </IconButton>
}

pub view IconButton(label: Literal, children: view(), ...button) {
  <button type="button" class="ghost icon" aria-label={label} data-tip={label} ...>
    children()
  </button>
}
