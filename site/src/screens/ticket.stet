// The ticket that's handed over at the finish.
import widgets/dialog
import ../current
import ../drive/routes { Route }
import ../drive/score {
  final_time, stars_for, time_for_three_stars, time_for_two_stars, time_in_court, time_of,
}
import ../game
import ../law/court { Court, ticks_per_second }
import ../law/docket { Docket, Reading }
import ../law/sight { Beam }
import ../picture/photograph { Photograph }
import ../records { Outcome }
import ../shown
import ./keyboard { control_for, press_in_dialog }
import ./wording { charge, money, seconds, signed_seconds, star_marks }

// A replay of an offense begins this long before its sign was read.
const lead_in = 2 * ticks_per_second

// The driver is still working the keys and pedals at the finish, and mustn't press a button with
// them. So those do nothing in the ticket's first second.
pub view Ticket() {
  outcome = records.outcome else return

  <dialog.AlertDialog
    class="ticket"
    class.first-second={game.has_just_finished}
    aria-label="Your ticket"
    on.close={game.play(current.route)}
    on.keydown={
      is_still_driving = game.has_just_finished and control_for(event.code) is not none
      if is_still_driving { event.prevent_default() } else { press_in_dialog(event) }
    }
  >
    <article class="light" tabindex="0">
      <header>
        <p>"Town of Ignorance · Night Traffic Court"</p>
        <h2>"Traffic ticket"</h2>
        <p>"Issued on {current.route.title}"</p>
      </header>
      <Rating route={current.route} time={final_time(current.trip.court.docket)} outcome={outcome}/>
      <Sums docket={current.trip.court.docket}/>
      <Remarks outcome={outcome}/>
      <Charges route={current.route} court={current.trip.court}/>
    </article>
    <footer>
      <button on.click={game.open_menu()}>"All routes"</button>
      <button on.click={game.watch_dashcam()}>"Watch the dashcam"</button>
      <button autofocus on.click={game.play(current.route)}>"Drive again"</button>
      if current.route.next() is some(next) {
        <button class="primary" on.click={game.play(next)}>"Next route"</button>
      }
    </footer>
  </dialog.AlertDialog>
}

view Remarks(outcome: Outcome) {
  match outcome {
    :taken_over => <p class="remark">
      "You took the wheel in a replay, so this sets no best time."
    </p>
    :entered(time, drive) => {
      if time == :refused {
        <p class="remark">"This time couldn't be saved, so it lasts only for this visit."</p>
      }
      if drive == :refused {
        <p class="remark">"This browser couldn't keep the drive."</p>
      }
    }
  }
}

view Charges(route: Route, court: Court) {
  if court.docket.total == 0 {
    <div class="acquittal">
      <p class="stamp">"No case to answer"</p>
      <p>"The court is satisfied that the driver had no idea."</p>
    </div>
  }
  for index, reading in court.docket.readings key index {
    if reading.fines.is_empty() { continue }
    <Exhibit
      route={route}
      reading={reading}
      beam={court.evidence(index)}
      warning={court.docket.earlier_warning(index)}
    />
  }
}

view Exhibit(route: Route, reading: Reading, beam: Beam, warning: Int?) {
  <section class="exhibit">
    <figure>
      <Photograph route={route} beam={beam} sign={reading.sign}/>
      <figcaption>"Lit and read at {seconds(time_of(reading.tick))}"</figcaption>
    </figure>
    <div>
      <h3>{reading.sign.kind.title}</h3>
      if warning is some(tick) {
        <p class="since">"In force since {seconds(time_of(tick))}"</p>
      }
      <ol>
        for index, fine in reading.fines key index {
          <li>
            <span class="offense">
              "{charge(fine.deed)} " <small>"at {seconds(time_of(fine.tick))}"</small>
            </span>
            <b class="amount">{money(fine.dollars)}</b>
          </li>
        }
      </ol>
      <button on.click={game.watch_dashcam(from_tick: max(0, reading.tick - lead_in))}>
        "Watch this"
      </button>
    </div>
  </section>
}

view Sums(docket: Docket) {
  <dl class="sums">
    <div class="sum"><dt>"Total fines"</dt><dd>{money(docket.total)}</dd></div>
    <div><dt>"Time on the road"</dt><dd>{seconds(time_of(docket.now))}</dd></div>
    <div><dt>"Time in court, 1 s per $10"</dt><dd>{seconds(time_in_court(docket.total))}</dd></div>
    <div class="sum"><dt>"Final time"</dt><dd>{seconds(final_time(docket))}</dd></div>
  </dl>
}

view Rating(route: Route, time: Int, outcome: Outcome) {
  stars = stars_for(route, time)

  <div class="rating">
    <p class="stars" role="img" aria-label={stars.with_noun("star", "stars")}>
      {star_marks(stars)}
    </p>
    <p class="final">{seconds(time)}</p>
    if outcome is :entered(:saved | :refused, _) { <p class="new-best">"New best"</p> }
    <p class="targets">
      "★★ {seconds(time_for_two_stars(route))} · ★★★ {seconds(time_for_three_stars(route))}"
    </p>
    if shown.race is some(race) {
      whose = if race.rival == :lawyer { "your lawyer's" } else { "your" }
      <p class="race">
        <b>{signed_seconds(race.gap)}</b> " against {whose} "
        <span>"{seconds(race.footage.final_time())} drive"</span>
      </p>
    }
  </div>
}
