// A note as it's read, beneath its entry or in the daybook.
import ../../share/note { News }
import ../../share/sheet { SignedNote }
import ./wording

pub view NotesBeneath(notes: [SignedNote], now: Moment) {
  if not notes.is_empty() {
    <div class="later-notes">
      for i, it in notes key i {
        <p>
          <NewsWords news={it.news} now={now}/>
          " "
          <small>"by " <bdi>{it.written.name}</bdi> ", {wording.when(it.written.at, now)}"</small>
        </p>
      }
    </div>
  }
}

// The daybook's margin has the time.
pub view NoteOfTheDay(title: Str, blower: Str, signed: SignedNote, now: Moment) {
  <p class="day-note">
    <span class="piece"><bdi>{blower}</bdi> "'s " <bdi>{title}</bdi> ": "</span>
    <NewsWords news={signed.news} now={now}/>
    " "
    <small>"by {signed.written.name}"</small>
  </p>
}

view NewsWords(news: News, now: Moment) {
  <span class="news">
    match news {
      :promised(at) => "New promise for {wording.when(at, now)}"
      :dropped => "Promise dropped"
      :collected => "Collected"
      :cracked(why) => {
        "Cracked: "
        <bdi>{why}</bdi>
      }
      :put_back => "Back on the rack"
    }
  </span>
}
