// The leg from the previous checkpoint, with each team drawn about where it should be by now.
import ../logbook
import ../parts { BibNumber }

pub view TrailPicture() {
  live place = logbook.checkpoint.place

  // The list of incoming teams says all of this in words.
  <div class="scene" aria-hidden="true">
    <div class="trail">
      for i, team in logbook.incoming key team.bib {
        // Neighbors carry their bibs at different heights, so that a pack can still be read.
        <div class="sled height-{i % 3}" style.left="{team.percent_done(logbook.now)}%">
          <BibNumber bib={team.bib}/>
        </div>
      }
    </div>
    <p class="ends">
      <span>"{@place.previous} · {@place.miles} miles"</span><span>{@place.name}</span>
    </p>
  </div>
}
