import ../notes/liner_notes { LinerNote }

pub view NoteList(notes: [LinerNote]) {
  <ul class="notes">
    for i, note in notes key i {
      <li class="seat-{note.seat else 9}">{note.text}</li>
    }
  </ul>
}
