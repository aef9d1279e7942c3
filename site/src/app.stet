// The page: a map, and beside it the class's desk.
import widgets/dialog
import widgets/toasts
import widgets/tooltips
import ./desk/desk { Desk }
import ./game
import ./map { MapView }

view Page() {
  <main class="light" on.keydown.escape={game.choose(none)}>
    <MapView/>
    <Desk/>
    <toasts.ToastList/>
    <tooltips.Tooltips/>
    <dialog.ConfirmDialog/>
  </main>
}
