// The box for a note on a task's screen, and the two buttons that send what's in it: "Add note"
// below it, and "Mark finished" in the screen's header.
import calls { Seen }
import icons { Icon }
import time { Date }
import widgets/toasts
import ../../src/cards { TaskCard, Version }
import ../../src/notes { NoteText, ShownNote }
import ../../src/work
import ./task_parts { finish_message }

type Press = add_note | mark_finished

const form_id = "note-form"

// Sends the form from anywhere on the screen, and gives `send` its `press`.
view SendButton(press: Press, children: view(), ...button) {
  <button form={form_id} name="press" value={press.name} ...>children()</button>
}

// Whoever may finish a task may write on it, so wherever this is drawn, the form is too.
pub view MarkFinishedButton() {
  // While the form is sending a note, it would drop this press without a word.
  live is_adding_note = not Server.notes.add.pending.is_empty()

  <SendButton press={:mark_finished} class="primary" disabled={@is_adding_note}>
    <Icon name={icons.check}/>
    "Mark finished"
  </SendButton>
}

pub view NoteOrFinishForm(
  card: TaskCard,
  written: List<ShownNote>,
  seen: Seen<Version>,
  today: Date,
) {
  // What "Add note" last tried to save, until the box is emptied.
  var tried_to_add: Text? = none

  // A blank box gives no text. A failure skips the rest of `on.submit`, so what's typed stays.
  fn send(press: Press, text: NoteText?) {
    match (press, text) {
      (:add_note, none) =>
        fail calls.invalid("Write a note of up to 2,000 characters.", field: "text")
      (:add_note, some(note)) => await add_note(note)
      (:mark_finished, _) => await mark_finished(not_yet_saved(text, @tried_to_add, written))
    }
  }

  fn add_note(note: NoteText) {
    @tried_to_add = note
    await Server.notes.add(card.id, note)
  }

  fn mark_finished(note: NoteText?) {
    sequel = (await Server.work.finish(seen, note)).sequel
    if sequel is not :never_repeated {
      toasts.show(finish_message(card.details.title, sequel, today), kind: :success, duration: 10s)
    }
  }

  <form
    id={form_id}
    key={card.id}
    on.submit={
      await send(form)
      @tried_to_add = none
      form.reset()
    }
  >
    <div>
      <textarea
        name="text"
        rows="3"
        aria-label="Your note"
        placeholder="Where does this stand? Whoever holds it next will read this."
      ></textarea>
    </div>
    <div><SendButton press={:add_note}>"Add note"</SendButton></div>
  </form>
}

// If "Add note" got no answer, its text is still in the box, though the server may have saved it.
// This can't tell that note from an older one with the same text, as README.md's limits say.
fn not_yet_saved(typed: NoteText?, tried_to_add: Text?, written: [ShownNote]) -> NoteText? {
  if typed == tried_to_add and written.any(note => note.text == typed) { none } else { typed }
}
