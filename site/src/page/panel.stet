// The column beside the board.
import ../scenes { Scene }
import ./play

pub view Panel() {
  <aside class="panel">
    <hgroup>
      <h1>"Ants who measure rooms"</h1>
      <p>
        "A scout wanders through a dark room twice. The more often she crosses her own trail, the smaller she takes it to be."
      </p>
    </hgroup>
    <label>
      "Floor plan"
      <select aria-label="Floor plan" value={play.scene} on.change={play.load(value)}>
        for scene in Scene.all { <option value={scene.name}>{scene.title}</option> }
      </select>
      <small>{play.scene.question}</small>
    </label>
  </aside>
}
