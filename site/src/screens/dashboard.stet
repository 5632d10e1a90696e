// The speedometer, the pile of everything that's been read, the clock, the fines and the gap.
import ../drive/score { time_of }
import ../law/signs { Kind, speed_limit }
import ../picture/sign_face { SignIcon }
import ../shown
import ./wording { money, seconds, signed_seconds }

pub view Dashboard() {
  docket = shown.frame.docket
  limit = if docket.in_force(:speed) is some(index) {
    speed_limit(docket.readings[index].sign.kind)
  } else {
    none
  }

  <section class="dashboard" aria-label="Dashboard">
    <Speedometer kmh={shown.frame.car.kmh()} limit={limit}/>
    <Pile/>
    <dl>
      <div><dt>"Time"</dt><dd class="clock">{seconds(time_of(docket.now))}</dd></div>
      <div>
        <dt>"Fines"</dt><dd class="fines" class.owing={docket.total > 0}>{money(docket.total)}</dd>
      </div>
    </dl>
    if shown.race?.gap is some(gap) {
      <p class="gap" class.behind={gap > 0} class.ahead={gap < 0}>
        <small>"Gap"</small> " " <b>{signed_seconds(gap)}</b>
      </p>
    }
  </section>
}

// The dial turns 3 degrees for each km/h, from 0 to 80.
view Speedometer(kmh: Int, limit: Int?) {
  dial = "M-39.8 23A46 46 0 1 1 39.8 23"

  <svg
    class="speedometer"
    class.over={kmh > (limit else kmh)}
    viewBox="-52 -52 104 92"
    role="img"
    aria-label="{kmh} km/h"
  >
    <path class="dial" d={dial}/>
    if limit is some(limit_kmh) {
      <path class="dial forbidden" d={dial} pathLength="80" stroke-dasharray="0 {limit_kmh} 80"/>
    }
    for mark in 0..=8 {
      <path class="mark" d="M0-40v5" transform="rotate({mark * 30 - 120})"/>
    }
    <path class="needle" d="M0-24v-23" transform="rotate({kmh * 3 - 120})"/>
    <text class="kmh" y="10">"{kmh}"</text>
    <text class="unit" y="28">"km/h"</text>
  </svg>
}

data PiledSign { kind: Kind, is_in_force: Bool }

fn piled_signs() -> List<PiledSign> {
  docket = shown.frame.docket
  List.filled_by(docket.readings.size, index => PiledSign {
    kind: docket.readings[index].sign.kind,
    is_in_force: docket.is_in_force(index),
  })
}

view Pile() {
  live signs = piled_signs()
  live bans = @signs
    .filter(sign => sign.is_in_force and sign.kind.color == :red)
    .map(sign => Text(sign.kind.title))

  <div class="tray">
    <ol class="pile" aria-label="Signs that you've read">
      for index, sign in @signs key index {
        <li class.spent={not sign.is_in_force}><SignIcon kind={sign.kind}/></li>
      }
    </ol>
    <p class="bans" role="status">
      if @signs.is_empty() {
        "You've read nothing, so everything is legal."
      } else if @bans.is_empty() {
        "Nothing binds you."
      } else {
        "In force: " <strong>{@bans.join(" · ")}</strong>
      }
    </p>
  </div>
}
