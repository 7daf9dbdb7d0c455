// The screen that stays open all night.
import icons { Icon }
import ../logbook
import ./flags { Flags }
import ./incoming { OnTheTrail }
import ./trail_picture { TrailPicture }
import ./wake_ups { WakeUps }
import ./yard { Yard }

pub view Board() {
  <h1 class="sr-only">"The board"</h1>
  <TrailPicture/>
  <div class="jumps">
    <button on.click={Window.scroll_to("incoming")}>
      "{logbook.incoming.size} coming in"<Icon name={icons.arrow_down}/>
    </button>
    <button on.click={Window.scroll_to("wake-ups")}>
      "{logbook.sleepers.size} to wake"<Icon name={icons.arrow_down}/>
    </button>
  </div>
  <div class="board">
    <OnTheTrail/>
    <Yard/>
    <div class="side"><WakeUps/><Flags/></div>
  </div>
}
