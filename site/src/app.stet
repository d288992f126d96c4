// The page: one map or two, and a panel. page/session.stet runs the world that they show.
import widgets/dialog
import widgets/toasts
import ./page/accounts { Budget, Ledger }
import ./page/comparison { CompareButton, Comparison }
import ./page/controls { Beginnings, KeepingNotice, Tools, ZoomButtons }
import ./page/copies { Copies }
import ./page/keys
import ./page/map_view { Key, MapView }
import ./page/pinches
import ./page/pointer
import ./page/screen
import ./page/session
import ./world/report { Report }

view Page() {
  <main
    class="light"
    class.comparing={session.theirs is not none}
    on.pointerdown={pointer.press_anywhere(event)}
    on.pointerup={pinches.note_lift(event)}
    on.keydown={keys.press_anywhere(event)}
  >
    if session.ours is some(ours) {
      <Maps ours={ours}/>
      // The key makes the panel start at its top when a comparison begins or ends.
      <Panel ours={ours} key={session.theirs is none}/>
    }
    <dialog.ConfirmDialog/>
    <toasts.ToastList/>
  </main>
}

view Maps(ours: Report) {
  <div class="maps">
    <MapView side={:ours} facts={ours}/>
    if session.theirs is some(theirs) { <MapView side={:theirs} facts={theirs}/> }
    if screen.has_gpu == false { <p class="alert no-gpu">"This page needs WebGPU."</p> }
  </div>
}

view Panel(ours: Report) {
  <aside>
    <header class="masthead">
      <h1>"Switchbacks " <span>"to Every Farm"</span></h1>
      if session.theirs is none { <ZoomButtons/> }
    </header>
    if session.theirs is some(theirs) {
      <Comparison ours={ours} theirs={theirs}/>
    } else {
      <KeepingNotice/>
      <Tools/>
      <p class="news" role="status">{ours.news}</p>
      <Budget facts={ours}/>
    }
    <Ledger ours={ours} theirs={session.theirs}/>
    if session.theirs is none {
      <Key/>
      <CompareButton ours={ours}/>
      <Copies/>
      <Beginnings/>
    }
  </aside>
}
