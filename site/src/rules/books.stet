// The night's books: how far each crowd's order has got, and what has been earned and paid out.
import ../town/venues { Occasion }

pub const order_size = 150

// These are in naira.
pub const stick_price = 500
pub const order_bonus = 100_000
pub const apology = 200

// A crowd's order. `due` is the first tick that's too late, and `count` is the sales that have gone
// toward it. A city's orders stay at 0, and each night counts on its own copies, in its books.
pub data Order { key occasion: Occasion, due: Int, count: Int = 0 }

pub type OrderState = open | filled | missed

pub fn Order.state(self, now: Int, is_night_over: Bool) -> OrderState {
  claim (result == :filled) == (@count == 150)
  claim (result == :open) == (@count != 150 and now < @due and not is_night_over)

  if @count == order_size { return :filled }
  if now >= @due or is_night_over { :missed } else { :open }
}

// A stroller belongs to no occasion's crowd.
pub data Sale { buyer: Occasion?, tick: Int }

// `gave_up` counts the people who have been paid for their wasted wait.
pub type Books {
  pub readonly orders: List<Order>,
  pub readonly sold: Int = 0,
  pub readonly gave_up: Int = 0,
  pub readonly sales: ProofOnly<List<Sale>> = proof_only([]),
}
  claim @sold == @sales.size
  // An order counts the sales to its own crowd that were in time, and stops at 150.
  claim every order in @orders { order.count == min(served_in_time(@sales, order), 150) }

pub spec fn served_in_time(sales: [Sale], order: Order) -> Int {
  sales.count(sale => sale.buyer == some(order.occasion) and sale.tick < order.due)
}

pub fn Books.new(orders: [Order]) -> Books {
  claim result.are_for(orders) and result.sales.is_empty() and result.gave_up == 0

  Books { orders: orders.map(order => Order { ..order, count: 0 }) }
}

// No order has been added, dropped, moved to another crowd or given more time.
pub spec fn Books.are_for(self, orders: [Order]) -> Bool {
  @orders.size == orders.size
    and (every k, order in @orders {
      order.occasion == orders[k].occasion and order.due == orders[k].due
    })
}

pub fn Books.record_sale(edit self, sale: Sale) {
  claim @sales == old @sales + [sale] and @gave_up == old @gave_up
  claim @are_for(old @orders)

  for edit order in @orders {
    if sale.buyer == order.occasion and sale.tick < order.due and order.count < order_size {
      order.count += 1
    }
  }

  @sold += 1
  @sales = proof_only(@sales + [sale])
}

pub fn Books.pay_for_waiting(edit self, people: Size) { @gave_up += people }

// These are in naira.
pub data Takings { sticks: Int, orders: Int, paid_out: Int }

pub fn Takings.total(self) -> Int { @sticks + @orders - @paid_out }

// They're worked out afresh each time, so no order can be paid for twice.
pub fn Books.takings(self) -> Takings {
  spec filled = @orders.count(order => served_in_time(@sales, order) >= 150)

  claim result.sticks == 500 * @sales.size and result.paid_out == 200 * @gave_up
  claim result.orders == 100_000 * filled
  claim result.total() == 500 * @sales.size + 100_000 * filled - 200 * @gave_up

  Takings {
    sticks: @sold * stick_price,
    orders: @orders.count(order => order.count == order_size) * order_bonus,
    paid_out: @gave_up * apology,
  }
}
