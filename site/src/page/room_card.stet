// All about the room that's selected.
import icons { Icon }
import ../family { Family }
import ../readout
import ../rooms { Name }
import ./chart { Chart }
import ./play
import ./scout_card { ScoutCard }

pub view RoomCard(name: Name, area: Size) {
  live status = readout.status(play.world, name)
  live finding = readout.latest_finding(play.world, name)

  <section class="room" aria-label="Selected room">
    <header>
      <h2>"Room {rooms.letter(name)}"</h2>
      <button class="small" on.click={play.look_closer(not play.is_close)}>
        if play.is_close {
          <Icon name={icons.zoom_out}/>"Step back"
        } else {
          <Icon name={icons.zoom_in}/>"Look closer"
        }
      </button>
    </header>
    <p class="doing">{@status}</p>
    <dl class="areas">
      <div><dt>"True area"</dt><dd>"{area.with_commas()} mm²"</dd></div>
      <div>
        <dt>"Median estimate"</dt>
        if @finding is some(finding) {
          <dd class="error-{readout.error_of(finding.seems, area).name}">
            "{finding.seems.with_commas()} mm²"
          </dd>
        } else {
          <dd class="muted">"not yet"</dd>
        }
      </div>
    </dl>
    if @finding is some(finding) {
      if finding.is_lifted_late {
        <p class="late">"The floor was lifted late, during the second walk."</p>
      }
      <Chart finding={finding} area={area}/>
      <p class="verdict">{readout.verdict(finding, area)}</p>
    } else {
      <p class="awaited">
        "The estimates will pile up here as the scouts finish their second walk."
      </p>
    }
    <ScoutCard/>
    <Households name={name}/>
  </section>
}

view Households(name: Name) {
  live chosen = play.world.colony.holder_of(name) else play.world.colony.invited_to(name)

  <h3>"Send a household here " <small>"(by need, in mm²)"</small></h3>
  <div class="households">
    for family in Family.all {
      <button
        class="plain family-{family.name}"
        aria-label="Send {family.title}"
        aria-pressed={@chosen == family}
        data-tip={family.title}
        on.click={play.send(family, name)}
      >
        {family.need.with_commas()}
      </button>
    }
  </div>
}
