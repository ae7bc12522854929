// The buttons under the supply.
import icons { Icon }
import ./hand

pub view Controls() {
  <div class="tools">
    <button class="ghost" disabled={not hand.can_take_back} on.click={hand.take_back()}>
      <Icon name={icons.eraser}/>"Take back"
    </button>
  </div>
}
