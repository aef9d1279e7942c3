// The part of a town's card where the class runs the fleet.
import ../game
import ../rules/country { Platform, Town }
import ../rules/fleet { FleetOrder }
import ../rules/gauge { Gauge }
import ../rules/railway { rebuild_ticks }
import ../rules/treasury
import ./order_button { OrderButton }
import ./words

pub view Depot(town: Town) {
  live gauges = game.plan.gauges_in(town)
  live trains = game.world.railway.trains.filter(train => train.town == town)
  live stranded = Gauge.all.filter(
    gauge => @trains.any(train => train.wheels == gauge and game.world.is_stranded(train))
  )

  // The stranded gauges in the order that they came, so that a new one's orders move no others.
  var rows = @stranded
  task add_rows {
    restart on @stranded

    @rows =
      @rows.filter(gauge => @stranded.has(gauge)) + @stranded.filter(gauge => not @rows.has(gauge))
  }

  <div class="depot">
    <div class="orders">
      for gauge in @gauges key gauge.name {
        <Order order={:buy(Platform { town, gauge })} gauge={gauge}/>
      }
    </div>

    // These are the last orders, so that "Buy" doesn't slide under the pointer as they come and go.
    for gauge in @rows key gauge.name {
      at = Platform { town, gauge }
      <div class="orders">
        for to in @gauges key to.name { <Order order={:rebuild(at, to)} gauge={to}/> }
        <Order order={:scrap(at)} gauge={gauge}/>
      </div>
    }
    for k, train in @trains key k {
      ticks = train.rebuild else continue
      <label class="rebuilding">
        "Rebuilding for {train.wheels.name}"
        <progress max={rebuild_ticks} value={ticks}></progress>
      </label>
    }
    if fleet.is_full(game.world.railway.trains) {
      <p>"No more can be bought while the island has {fleet.full_size} trains or more."</p>
    }
  </div>
}

// `gauge` gives the button its color.
view Order(order: FleetOrder, gauge: Gauge) {
  (deed, train) = words.fleet_order(order)

  <OrderButton
    deed={deed}
    label="{deed} {train}"
    cost={treasury.fleet_price(order)}
    gauge={gauge}
    can_order={game.world.can_order_fleet(order)}
    on.order={game.order_fleet(order)}
  >
    {train}
  </OrderButton>
}
