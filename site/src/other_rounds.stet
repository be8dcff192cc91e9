// The list of the rounds that are saved for other courses.
import ./address
import ./input
import ./question { ask }
import ./rules/course { Seed }
import ./rules/replay { Replay }
import ./saving
import ./wording

// A round that the player has asked to remove, as it was saved then.
data Removal { seed: Seed, holes: List<Replay> }

pub view OtherRounds(on.choose: Seed) {
  var removal: Removal? = none

  live rounds = saving.others(address.seed)
  live is_unchanged = @removal is some(it) and saving.record_of(it.seed) == it.holes

  fn ask_to_remove(seed: Seed) {
    @removal = saving.record_of(seed).map(holes => Removal { seed, holes })
  }

  // The question goes away with the sheet, or if its round changes.
  task confirm_removal {
    restart on @removal, @is_unchanged

    Removal { seed, holes } = @removal else return
    if @is_unchanged and await ask("Erase your round on course {seed}?", "Erase it") {
      input.note_removal()
      saving.remove(seed, holes)
      focus_near(seed)
    }

    @removal = none
  }

  // This keeps the keyboard's place in a long list. It's never on a button, which a second Enter
  // would press.
  fn focus_near(seed: Seed) {
    match @rounds.first_where(round => round.seed <= seed) else @rounds.last() {
      some(round) => Window.focus("row-{round.seed}")
      none => Window.focus("this-course")
    }
  }

  if not @rounds.is_empty() {
    <section class="other-rounds">
      <h3 id="other-rounds">"Your other rounds"</h3>
      <ul aria-labelledby="other-rounds">
        for round in @rounds {
          <li id="row-{round.seed}" tabindex="-1">
            <button class="round" id="round-{round.seed}" on.click={on.choose(round.seed)}>
              {wording.saved_round(round)}
            </button>
            <button
              class="ghost"
              id="remove-{round.seed}"
              aria-describedby="round-{round.seed}"
              on.click={ask_to_remove(round.seed)}
            >
              "Remove"
            </button>
          </li>
        }
      </ul>
    </section>
  }
}
