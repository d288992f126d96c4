// The controls for setting the map beside another.
import icons { Icon }
import extra/sortable { Sortable }
import ../world/orders { Order }
import ../world/report { Report }
import ./accounts { Budget }
import ./controls { KeepingNotice, ZoomButtons }
import ./hand
import ./session

fn compare(order: Order) {
  hand.choose(:farm)
  session.send(:compare(order, Random.below(1_000_000)))
}

pub view CompareButton(ours: Report) {
  <button class="primary" disabled={ours.farms.size < 2} on.click={compare(:reversed)}>
    <Icon name={icons.columns_2}/>"Compare with another order"
  </button>
}

fn progress(ours: Report, theirs: Report) -> Text {
  if theirs.is_busy { return theirs.news }
  if ours.is_busy { return ours.news }
  "Building your order afresh…"
}

pub view Comparison(ours: Report, theirs: Report) {
  <section class="comparison findings">
    <div class="way-back">
      <button class="primary" on.click={session.send(:stop_comparing)}>"Back to one map"</button>
      <ZoomButtons/>
    </div>
    <p class="news" role="status">
      if session.findings is some(found) {
        {found.verdict()}
        if found.caveat() is some(caveat) { " " <small>{caveat}</small> }
      } else {
        {progress(ours, theirs)}
      }
    </p>
    <Budget facts={ours}/>
  </section>
  <section class="comparison" aria-label="The other order">
    <KeepingNotice/>
    <div class="orders">
      for order in Order.all {
        <button class="small" on.click={compare(order)}>{order.label}</button>
      }
    </div>
    <small class="muted">"Or drag the farms into an order of your own."</small>
    <Sortable
      items={theirs.farms}
      id={farm => farm.peg.index()}
      name={farm => farm.name}
      label="Farms in the other order"
      flow={:across}
      on.move={session.send(:move_their_farm(value.from.index, value.to.index))}
    >
      view row(farm) { {farm.name} }
    </Sortable>
  </section>
}
