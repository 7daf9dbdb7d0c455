// The screen that stays open all night.
import ./incoming { OnTheTrail }
import ./trail_picture { TrailPicture }
import ./yard { Yard }

pub view Board() {
  <TrailPicture/>
  <div class="board">
    <OnTheTrail/>
    <Yard/>
  </div>
}
