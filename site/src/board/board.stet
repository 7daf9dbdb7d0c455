// The screen that stays open all night.
import ./flags { Flags }
import ./incoming { OnTheTrail }
import ./trail_picture { TrailPicture }
import ./wake_ups { WakeUps }
import ./yard { Yard }

pub view Board() {
  <TrailPicture/>
  <div class="board">
    <OnTheTrail/>
    <Yard/>
    <div class="side"><WakeUps/><Flags/></div>
  </div>
}
