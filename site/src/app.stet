// The page: one map or two, and a panel. page/session.stet runs the world that they show.
import extra/zoomable/buttons
import widgets/dialog
import widgets/toasts
import ./page/accounts { Budget, Ledger }
import ./page/comparison { CompareButton, Comparison }
import ./page/controls { Beginnings, KeepingNotice, Tools }
import ./page/copies { Copies }
import ./page/map_view { Key, MapView }
import ./page/screen
import ./page/session
import ./page/viewport { closest_zoom }
import ./world/report { Report }

view Page() {
  <main class="light" class.comparing={session.theirs is not none}>
    if session.ours is some(ours) {
      <Maps ours={ours}/>
      // The key makes the panel start at its top when a comparison begins or ends.
      <Panel ours={ours} key={session.theirs is none}/>
    }
    <dialog.ConfirmDialog/>
    <toasts.ToastList/>
  </main>
}

view Maps(ours: Report) {
  <div class="maps">
    <MapView side={:ours} facts={ours}/>
    if session.theirs is some(theirs) { <MapView side={:theirs} facts={theirs}/> }
    <buttons.Buttons
      can_zoom_in={screen.shown.zoom.scale < closest_zoom}
      can_zoom_out={screen.shown.zoom.scale > 1.0}
      on.zoom={screen.zoom_by(value)}
    />
    if screen.has_gpu == false { <p class="alert no-gpu">"This page needs WebGPU."</p> }
  </div>
}

view Panel(ours: Report) {
  <aside>
    <h1>"Switchbacks " <span>"to Every Farm"</span></h1>
    if session.theirs is some(theirs) {
      <Comparison ours={ours} theirs={theirs}/>
    } else {
      <KeepingNotice/>
      <Tools/>
      <p class="news" role="status">{ours.news}</p>
      <Budget facts={ours}/>
    }
    <Ledger ours={ours} theirs={session.theirs}/>
    if session.theirs is none {
      <Key/>
      <CompareButton ours={ours}/>
      <Copies/>
      <Beginnings/>
    }
  </aside>
}
