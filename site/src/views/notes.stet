import ../notes/liner_notes { LinerNote }

// A note that's about one singer is marked with their color.
pub view NoteList(notes: [LinerNote]) {
  <ul class="notes">
    for i, note in notes key i {
      if note.seat is some(seat) {
        <li class="seat-{seat}">{note.text}</li>
      } else {
        <li>{note.text}</li>
      }
    }
  </ul>
}
