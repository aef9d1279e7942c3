// The button for an order on a card, whether it's a project or an order for the fleet.
import ../game
import ../rules/gauge { Gauge }
import ./words

// `deed` is its heading, and `children` is the small print below that. A screen reader is told
// `label`, the price and any `forecast`. `gauge` gives it its color, and it keeps room for small
// print as long as `longest`.
pub view OrderButton(
  deed: Str,
  label: Str,
  cost: Int,
  gauge: Gauge?,
  can_order: Bool,
  forecast: Text? = none,
  longest: Text? = none,
  children: view(),
  on.order,
) {
  price = words.price(cost)

  <button
    class="offer plain"
    data-gauge={gauge?.name}
    data-longest={longest}
    aria-label={label}
    aria-description={if forecast is some(text) { "{price}. {text}" } else { price }}
    disabled={not can_order}
    on.click={on.order()}
  >
    <b>{deed}</b>
    <span class="number" class.danger={not game.world.treasury.can_pay(cost)}>{price}</span>
    <small>children()</small>
  </button>
}
