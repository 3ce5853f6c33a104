// The sum that the followed scout does, with her own numbers in it.
import icons { Icon }
import ../readout { Tally }
import ./play

pub view ScoutCard() {
  live tally = if play.followed is some(followed) {
    readout.tally_of(play.world, followed)
  } else {
    none
  }

  <section class="scout" aria-label="One scout">
    <header>
      <h3>"Scout {play.scout_number + 1}"</h3>
      <button class="ghost small" disabled={@tally is none} on.click={play.follow_another()}>
        <Icon name={icons.shuffle}/>"Follow another"
      </button>
    </header>
    if @tally is some(tally) {
      <Sum tally={tally}/>
    } else {
      <p class="muted">"Her sum is shown here while this room is being surveyed."</p>
    }
  </section>
}

view Sum(tally: Tally) {
  <p class="sum">
    <span class="fraction">
      <span>
        "2 × "
        <span class="first">"{tally.first_walk} mm"</span>
        " × "
        <span class="second">"{tally.second_walk} mm"</span>
      </span>
      <span>
        "π × "
        <span class="crossings">
          if tally.crossings == 0 and tally.second_walk > 0 {
            "½ (for none)"
          } else {
            {tally.crossings.with_noun("crossing", "crossings")}
          }
        </span>
      </span>
    </span>
    <span class="answer">
      if tally.second_walk == 0 { "= ?" } else { "≈ {tally.estimate.with_commas()} mm²" }
      if tally.approves is some(approves) {
        <small>
          if approves { "She votes yes." } else { "She votes no." }
        </small>
      }
    </span>
  </p>
}
