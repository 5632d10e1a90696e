// The notice of each fine, which effects.stet gives out as one of Stet's toasts.
import widgets/toasts

pub view Notices() {
  <toasts.ToastList class="notices"/>
}
