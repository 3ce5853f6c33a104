// The notebook and the explanation, and the buttons that open them.
import browser
import icons { Icon }
import extra/data_table { column }
import widgets/dialog { Dialog }
import widgets/shortcuts
import ../spreadsheet
import ./keeping
import ./stored_notebook
import ./toolbar

type Topic = notebook | explanation

pub view Dialogs() {
  var open: Topic? = none

  <div class="row">
    <button class="ghost small" on.click={@open = :notebook}>
      <Icon name={icons.notebook_pen}/>"Notebook"
    </button>
    <button class="ghost small" on.click={@open = :explanation}>
      <Icon name={icons.info}/>"How it works"
    </button>
  </div>
  if @open is some(topic) {
    <Dialog class="about-{topic.name}" aria-label={title(topic)} on.close={@open = none}>
      <header>
        <h2>{title(topic)}</h2>
        <button class="ghost icon" aria-label="Close" on.click={@open = none}>
          <Icon name={icons.x}/>
        </button>
      </header>
      match topic {
        :notebook => <Surveys/>
        :explanation => <Explanation/>
      }
    </Dialog>
  }
}

table title(topic: Topic) -> Str {
  :notebook    => "The surveys so far"
  :explanation => "How an ant measures a room"
}

const columns: List<data_table.Column> = [
  column("number", "No.", width: 70, numeric: true),
  column("plan", "Plan", width: 235),
  column("room", "Room", width: 80),
  column("area", "True mm²", width: 105, numeric: true),
  column("seems", "Median mm²", width: 120, numeric: true),
  column("mats", "Mats %", width: 90, numeric: true),
  column("walk", "Walk mm", width: 100, numeric: true),
  column("household", "Household", width: 175),
  column("outcome", "Outcome", width: 140),
  column("note", "Note", width: 95),
]

view Surveys() {
  live newest_first = stored_notebook.lines.reversed()
  live table = data_table.table(@newest_first, line => "{line.number}", columns, is_paged: false)

  <data_table.Table
    table={@table}
    label="Surveys"
    empty="No survey has been finished yet."
    style.max-height="65vh"
  >
    view cell(line, field) {
      match field {
        "plan" => <span title={line.plan}>{line.plan}</span>
        "household" => "{line.household} ({line.need.with_commas()})"
        else => "{@table.cell_text(line, field)}"
      }
    }
  </data_table.Table>
  <footer>
    <button on.click={ask_to_clear()}><Icon name={icons.trash_2}/>"Clear"</button>
    <button on.click={download()}><Icon name={icons.download}/>"Download"</button>
  </footer>
}

action ask_to_clear() {
  skip if running

  detail = "All of its lines will go, and the numbers will start over."
  if await dialog.confirm(
    "Clear the notebook?",
    detail: detail,
    accept: "Clear it",
    is_destructive: true,
  ) {
    keeping.clear_notebook()
  }
}

fn download() {
  text = spreadsheet.text_of(stored_notebook.lines)
  Files.download(File([text], "ant-surveys.csv", type: "text/csv"))
}

view Explanation() {
  <p>
    "A scout can't see the room that she's in. On her first visit she wanders about, leaving a scent that's hers alone. On her second she wanders again, and counts each time that she crosses it."
  </p>
  <p>
    "Two random lines of lengths S and L, in an area A, cross about N = 2SL / πA times. That's Buffon's needle. So she takes the area to be 2SL / πN, and votes for the room if that's enough for her household. It moves in if most of its scouts do."
  </p>
  <h3>"To make a room seem larger"</h3>
  <p>
    "Lift some of its floor. The scent goes with it, but she still remembers how far she walked. With half of the floor gone she crosses her trail half as often, and the room seems twice the size. Eamonn Mallon and Nigel Franks fooled real rock ants this way."
  </p>
  <h3>"To make it seem smaller"</h3>
  <p>
    "Keep her near the door, with a maze or a narrow neck. She measures only the part that she reaches. Longer walks make her harder to fool this way. Do they help with the mats?"
  </p>
  <h3>"The length of a walk"</h3>
  <p>
    "The slider reaches scouts who are already out, but they all walk equally far, both times. So they can't stop short of the one who has gone furthest, and once they've set out on their second walk, the new length waits for the next survey."
  </p>
  <h3>"Keys"</h3>
  <p>
    "To draw, Tab to the board. The arrow keys move the brush, and Space puts it down or lifts it."
  </p>
  <shortcuts.Sheet commands={toolbar.commands}/>
}
