// A farmer's note, as she writes it and as her volunteer reads it.
import editing { Draft }
import icons { Icon }
import widgets/toasts
import ../../src/model/note { NoteText }
import ../../src/notes

pub view NoteCard(sheet_id: Text, my_id: Text) {
  live loaded = Server.notes.read(sheet_id, my_id)
  live readers = Server.notes.readers(sheet_id)
  var is_editing = false

  <section class="card stack">
    <h2>"Prices and the cash box"</h2>
    if @loaded is some(saved) {
      text: NoteText = saved else ""
      if @is_editing {
        <NoteForm sheet_id={sheet_id} saved={text} on.close={@is_editing = false}/>
      } else {
        if not text.is_blank() { <p class="note">{text}</p> }
        <button on.click={@is_editing = true}>
          if text.is_blank() { "Write a note" } else { "Edit the note" }
        </button>
      }
    }
    if @readers is some(names) and not names.is_empty() {
      <p>"Could have read it: {names.join(", ")}"</p>
    }
    <small class="muted">
      <Icon name={icons.lock}/>" Only you and whoever is covering can read it."
    </small>
  </section>
}

// What's typed isn't kept on the device, which may be a shared one at the tent.
view NoteForm(sheet_id: Text, saved: NoteText, on.close) {
  live last_time = Server.notes.from_last_time(sheet_id)
  var draft = Draft.of(saved)

  <form
    data-never-store=""
    edits={edit @draft}
    key={sheet_id}
    on.submit={
      await Server.notes.save(sheet_id, form)
      toasts.show("Your note is saved.", kind: :success)
      on.close()
    }
  >
    <textarea
      aria-label="Your note"
      rows="4"
      placeholder="Eggs are $7 a dozen. The cash box is under the blue cooler."
      value={edit @draft}
      autofocus
    ></textarea>
    if @last_time is some(some(text)) and not text.is_blank() and @draft.text().is_blank() {
      <button type="button" class="link" on.click={@draft.set(text)}>
        "Copy last time's note"
      </button>
    }
    <footer>
      <button type="button" on.click={on.close()}>"Close"</button>
      <button class="primary">"Save the note"</button>
    </footer>
  </form>
}

pub view FarmersNote(sheet_id: Text, farmer_id: Text) {
  live loaded = Server.notes.read(sheet_id, farmer_id)

  if @loaded is some(some(text)) and not text.is_blank() {
    <p class="note">{text}</p>
  } else if @loaded is not none {
    <p class="muted">"There's no note."</p>
  }
}
