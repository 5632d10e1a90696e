// The part of the briefing that's below the car, with the drives that there are to beat.
import ../game
import ../ghost { Rival }
import ../records
import ./wording { seconds }

pub view Rivals() {
  <div class="rivals">
    <div class="choice" role="group" aria-label="Ghost">
      <strong aria-hidden="true">"Ghost"</strong>
      <div class="options">
        for rival in Rival.all { <Option rival={rival}/> }
      </div>
    </div>
    if records.kept_drive is not none {
      <button class="watch" on.click={game.watch_best_drive()}>"Watch your best drive"</button>
    }
  </div>
}

// The choice holds for every route, so a best drive can be chosen where there isn't one yet.
view Option(rival: Rival) {
  live time = ghost.drive_of(rival)?.final_time()

  <button class="plain" aria-pressed={ghost.choice == rival} on.click={ghost.choose(rival)}>
    <span>{rival.label}</span> " "
    if @time is some(time) {
      <small>{seconds(time)}</small>
    } else if rival == :best {
      <small>"none yet"</small>
    }
  </button>
}
