// The page: a map, and a panel beside it. page/session.stet runs the world that they show.
import extra/zoomable/buttons
import widgets/dialog
import widgets/toasts
import ./page/accounts { Budget, Ledger }
import ./page/controls { Beginnings, Tools }
import ./page/map_view { MapView }
import ./page/screen
import ./page/session
import ./page/viewport { closest_zoom }

view Page() {
  <main class="light">
    if session.ours is some(ours) {
      <div class="maps">
        <MapView facts={ours}/>
        <buttons.Buttons
          can_zoom_in={screen.shown.zoom.scale < closest_zoom}
          can_zoom_out={screen.shown.zoom.scale > 1.0}
          on.zoom={screen.zoom_by(value)}
        />
        if screen.has_gpu == false { <p class="alert no-gpu">"This page needs WebGPU."</p> }
      </div>
      <aside>
        <h1>"Switchbacks " <span>"to Every Farm"</span></h1>
        <Tools/>
        <p class="news" role="status">{ours.news}</p>
        <Budget facts={ours}/>
        <Ledger facts={ours}/>
        <Beginnings has_farms={not ours.farms.is_empty()}/>
      </aside>
    }
    <dialog.ConfirmDialog/>
    <toasts.ToastList/>
  </main>
}
