// The page: a map, and beside it the class's desk.
import widgets/dialog
import widgets/toasts
import widgets/tooltips
import ./desk/desk { Desk }
import ./desk/steady { ScrollEvents, Scrolling }
import ./game
import ./keeping
import ./map { MapView }
import ./tabs { Broadcast, OtherTabs }

with OtherTabs = Broadcast {}, Scrolling = ScrollEvents {}

// Nothing is written to the browser's storage but by a save, in a tab that still has the game.
claim never uses Storage.set except [keeping.save]

view Page() {
  <main class="light" on.keydown.escape={game.choose(none)}>
    <MapView/>
    <Desk/>
    <toasts.ToastList/>
    <tooltips.Tooltips/>
    <dialog.ConfirmDialog/>
  </main>
}
