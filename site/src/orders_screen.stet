// The counselor's list of what to order next, and of what's on its way.
import ../../src/orders
import ../../src/village
import ./layout { Shell }
import ./order_table { OrderTable }

view OrdersScreen() at "/orders" in Shell {
  live book = await Server.orders.book()
  live today = await Server.village.today()
  live settings = await Server.village.get()

  <title>"Orders"</title>
  <hgroup>
    <h1>"Orders"</h1>
    <p>
      "The most urgent come first. A standard is listed from a week before it applies, and an order until it's installed."
    </p>
  </hgroup>
  <h2>"To order"</h2>
  <OrderTable
    lines={@book.to_order}
    label="To order"
    empty="There's nothing to order."
    today={@today}
    currency={@settings.currency}
    is_counselor={true}
    names_apartments={true}
  />
  <h2>"On its way"</h2>
  <OrderTable
    lines={@book.on_its_way}
    label="On its way"
    empty="Nothing is on its way."
    today={@today}
    currency={@settings.currency}
    is_counselor={true}
    names_apartments={true}
  />
}
