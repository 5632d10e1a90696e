// The part of the briefing that's below the car, with the drives that there are to beat.
import ../game
import ../kept

pub view Rivals() {
  if kept.drive is not none {
    <div class="rivals">
      <button class="watch" on.click={game.watch_best_drive()}>"Watch your best drive"</button>
    </div>
  }
}
