// The buttons that write notes, and the lists that show them.
import icons { Icon }
import ./cloud { Cloud, Kind }
import ./note { Note, Way }
import ./watch

pub view NoteButtons(kind: Kind) {
  <div class="ways">
    for way in Way.all {
      note = Note.comparing(kind, way, watch.game.test_cloud)
      <button
        class="small"
        class.written={note is some(same) and watch.game.notes.has(same)}
        aria-label="{way.label} {kind.name}"
        disabled={note is none}
        on.click={watch.add_note(note else return)}
      >
        {way.label}
      </button>
    }
  </div>
}

// The list takes the focus when a note's button goes.
pub view NoteList() {
  <ul id="notes" aria-label="Notes" aria-live="polite" tabindex="-1">
    for note in watch.game.notes key note.describe() {
      <li class="kind-{note.kind.name}">
        {note.describe()}
        <button
          class="ghost icon small"
          aria-label="Remove {note.describe()}"
          on.click={watch.remove_note(note)}
        >
          <Icon name={icons.x}/>
        </button>
      </li>
    }
  </ul>
}

pub view MarkedNotes(answer: Cloud) {
  <ul id="marked-notes" aria-label="Notes">
    for note in watch.game.notes key note.describe() {
      <li class="kind-{note.kind.name}">
        "{note.describe()} "
        if note.fits(answer) { <b class="right">"right"</b> } else { <b class="wrong">"wrong"</b> }
      </li>
    }
  </ul>
}
