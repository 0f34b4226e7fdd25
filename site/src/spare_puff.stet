// The button that calls a trial's spare puff.
import ./game

// This acts as soon as it's pressed, by any finger. The click that may follow finds the puff used.
pub view SpareButton() {
  <button
    class="spare"
    aria-keyshortcuts="Space"
    disabled={not game.can_call_spare}
    on.pointerdown={if event.button == 0 { game.call_spare() }}
    on.click={game.call_spare()}
  >
    "Spare puff"
  </button>
}
