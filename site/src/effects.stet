// The page's announcements of a fine. None of them changes a drive's result.
import widgets/toasts
import ./law/docket { Docket, Fine }
import ./law/signs { Kind }
import ./screens/wording { charge, money }

// The tick of the fine that the police lights last flashed for.
pub var flash: Int? = none

pub fn clear() {
  @flash = none
  show_notice.stop()
}

// Announces the fines of the docket's latest tick.
pub fn announce(docket: Docket) {
  for reading in docket.readings {
    for fine in reading.fines {
      if fine.tick != docket.now { continue }
      @flash = fine.tick
      show_notice(fine, reading.sign.kind)
    }
  }
}

// Only a toast with a button goes when its caller is stopped. The styles hide that button.
action show_notice(fine: Fine, sign: Kind) {
  overlap if running

  text = "Fined {money(fine.dollars)}: {charge(fine.deed)}\n({sign.title})"
  _ = await toasts.show_with_button(text, "Dismiss", kind: :error, duration: 1400ms)
}
