// The buttons that save, delete and hand on a lesson.
import icons { Drawing, Icon }
import widgets/dialog { Dialog }
import widgets/toasts
import ../lesson { Heading }
import ./links { LinkDialog }
import ./play
import ./stored_lessons

pub view LessonButtons() {
  var is_saving = false

  <div class="lessons" role="group" aria-label="Lesson">
    <Button icon={icons.save} label="Save lesson" on.click={@is_saving = true}/>
    <Button
      icon={icons.trash_2}
      label="Delete lesson"
      disabled={play.source is not :saved(_)}
      on.click={ask_to_delete()}
    />
    <Button icon={icons.link} label="Copy link" on.click={links.copy_link()}/>
  </div>
  <LinkDialog/>
  if @is_saving { <SaveDialog on.close={@is_saving = false}/> }
}

// In a narrow window it's only its icon.
view Button(icon: Drawing, label: Str, ...button) {
  <button class="ghost small" aria-label={label} data-tip={label} ...>
    <Icon name={icon}/><span>{label}</span>
  </button>
}

view SaveDialog(on.close) {
  var name = ""
  var question = ""
  var problem = ""

  action save() {
    skip if running

    @problem = ""
    heading = Heading.typed(@name, @question, play.walk) catch refusal {
      @problem = refusal.reason
      return
    }

    if stored_lessons.named(heading.name) is some(saved) {
      title = "Replace “{saved.heading.name}”?"
      detail = "A lesson with that name is already saved."
      if not await dialog.confirm(title, detail: detail, accept: "Replace", is_destructive: true) {
        return
      }
    }

    if play.save_lesson(heading) {
      await on.close()
    } else {
      @problem = "The lesson couldn't be stored in this browser, which may be out of space."
    }
  }

  <Dialog class="save" aria-label="Save this lesson" on.close={on.close()}>
    <form on.submit={save()}>
      <h2>"Save this lesson"</h2>
      <label>"Name" <input autofocus autocomplete="off" value={edit @name}/></label>
      <label>"Question (optional)" <input autocomplete="off" value={edit @question}/></label>
      if not @problem.is_empty() { <p class="danger" role="alert">{@problem}</p> }
      <footer>
        <button type="button" on.click={on.close()}>"Cancel"</button>
        <button class="primary">"Save"</button>
      </footer>
    </form>
  </Dialog>
}

action ask_to_delete() {
  skip if running

  :saved(heading) = copy play.source else return
  (title, detail) = ("Delete “{heading.name}”?", "Its rooms will stay on the board, as your own.")
  if await dialog.confirm(title, detail: detail, accept: "Delete", is_destructive: true)
      and not stored_lessons.remove(heading.name) {
    toasts.show("This browser wouldn't delete the lesson.", kind: :error, duration: 0s)
  }
}
