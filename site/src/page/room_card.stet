// All about the room that's selected.
import ../family { Family }
import ../readout
import ../rooms { Name }
import ./chart { Chart }
import ./play

pub view RoomCard(name: Name, area: Size) {
  live status = readout.status(play.world, name)
  live finding = readout.latest_finding(play.world, name)

  <section class="room" aria-label="Selected room">
    <h2>"Room {rooms.letter(name)}"</h2>
    <p class="doing">{@status}</p>
    <dl class="areas">
      <div><dt>"True area"</dt><dd>"{area.with_commas()} mm²"</dd></div>
      <div>
        <dt>"Median estimate"</dt>
        if @finding is some(finding) {
          <dd class="error-{readout.error_of(finding.seems, area).name}">
            "{finding.seems.with_commas()} mm²"
          </dd>
        } else {
          <dd class="muted">"not yet"</dd>
        }
      </div>
    </dl>
    if @finding is some(finding) {
      <Chart finding={finding} area={area}/>
      <p class="verdict">{readout.verdict(finding, area)}</p>
    } else {
      <p class="awaited">
        "The estimates will pile up here as the scouts finish their second walk."
      </p>
    }
    <Households name={name}/>
  </section>
}

view Households(name: Name) {
  live chosen = play.world.colony.holder_of(name) else play.world.colony.invited_to(name)

  <h3>"Send a household here " <small>"(each needs this many mm²)"</small></h3>
  <div class="households">
    for family in Family.all {
      <button
        class="plain family-{family.name}"
        aria-label="Send {family.title}"
        aria-pressed={@chosen == family}
        data-tip={family.title}
        on.click={play.send(family, name)}
      >
        {family.need.with_commas()}
      </button>
    }
  </div>
}
