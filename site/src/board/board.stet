// The screen that stays open all night.
import ./incoming { OnTheTrail }
import ./yard { Yard }

pub view Board() {
  <div class="board">
    <OnTheTrail/>
    <Yard/>
  </div>
}
