// The list of the rounds that are saved for other courses.
import ./address
import ./rules/course { Seed }
import ./saving
import ./wording

pub view OtherRounds(on.choose: Seed) {
  live rounds = saving.others(address.seed)

  if not @rounds.is_empty() {
    <section class="other-rounds">
      <h3 id="other-rounds">"Your other rounds"</h3>
      <ul aria-labelledby="other-rounds">
        for round in @rounds {
          <li>
            <button class="round" on.click={on.choose(round.seed)}>
              {wording.saved_round(round)}
            </button>
          </li>
        }
      </ul>
    </section>
  }
}
