// Writing a note. A piece's row has the buttons, but the screen draws the form. Someone else's note
// may take the row away, and whoever is still typing has to be told that they're refused.
import calls { Seen }
import widgets/dialog
import widgets/toasts
import ../../share/note { News, NoteKind }
import ../../share/piece { Reason }
import ../../share/sheet { NotesSoFar }
import ../../src/notes
import ./layout { Field }
import ./presses
import ./wording

// A piece as its row shows it. `name` is as in "Ann's Vase", and `ready_at` is when its oven opens.
pub data Subject { seen: NotesSoFar, name: Text, ready_at: Moment? }

// A note that's being written, and its piece as it was when the writer began.
pub data Begun { kind: NoteKind, subject: Subject }

pub view NoteButtons(subject: Subject, kinds: [NoteKind], edit begun: Begun?) {
  if not kinds.is_empty() {
    <div class="note-buttons">
      for kind in kinds {
        <button
          class="small"
          aria-label="{kind.label}: {subject.name}"
          on.click={match kind {
            :collect => if not presses.is_repeat(event) { await send(subject, :collected) }
            :put_back => if not presses.is_repeat(event) { await send(subject, :put_back) }
            :promise | :drop | :crack => @begun = Begun { kind, subject }
          }}
        >
          {kind.label}
        </button>
      }
    </div>
  }
}

fn send(subject: Subject, news: News) {
  // allow(unchecked-edit): It's as it was when they pressed the button, so any later note stops this.
  await Server.notes.write(Seen.of(subject.seen), news)
  toasts.show("The note on {subject.name} is in the book.", kind: :success)
}

pub view NoteDialog(edit begun: Begun?, now: Moment) {
  if @begun is some(it) {
    <dialog.Dialog aria-label={it.kind.label} on.close={@begun = none}>
      <NoteForm kind={it.kind} subject={it.subject} now={now} on.close={@begun = none}/>
    </dialog.Dialog>
  }
}

view NoteForm(kind: NoteKind, subject: Subject, now: Moment, on.close) {
  fn write(news: News) {
    await send(subject, news)
    await on.close()
  }

  fn promise(at: Moment) { await write(:promised(at)) }
  fn crack(why: Reason) { await write(:cracked(why)) }

  if kind is :promise {
    <form on.submit={await promise(form)}>
      <h2>"A new promise for {subject.name}"</h2>
      if subject.ready_at is some(ready_at) and now < ready_at {
        <p>"Its oven opens {wording.when(ready_at, now)}."</p>
      }
      <Field label="New pickup time" name="at" type="datetime-local" required autofocus/>
      <Answers accept="Promise it" on.cancel={on.close()}/>
    </form>
  } else if kind is :crack {
    <form on.submit={await crack(form)}>
      <h2>"Mark {subject.name} as cracked"</h2>
      <Field label="What happened?" name="why" required autofocus autocomplete="off"/>
      <Answers accept="Mark as cracked" on.cancel={on.close()}/>
    </form>
  } else {
    <form on.submit={await write(:dropped)}>
      <h2>"Drop the promise for {subject.name}?"</h2>
      <p>"Do this once its customer has been told not to come."</p>
      <Answers accept="Drop it" on.cancel={on.close()}/>
    </form>
  }
}

view Answers(accept: Str, on.cancel) {
  <footer>
    <button type="button" class="ghost" on.click={on.cancel()}>"Cancel"</button>

    // As the dialog closes, it may leave a row's button under the finger.
    <button class="primary" on.click={presses.remember(event)}>{accept}</button>
  </footer>
}
