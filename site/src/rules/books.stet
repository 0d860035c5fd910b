// The night's books: how far each crowd's order has got, and what has been earned and paid out.
import ../town/orders { CrowdOrder }
import ../town/venues { Occasion }

pub const order_size = 150

// These are in naira.
pub const stick_price = 500
pub const order_bonus = 100_000
pub const apology = 200

// `count` is the sales that have gone toward the order.
pub data Entry { key occasion: Occasion, due: Int, count: Int = 0 }

pub type OrderState = open | filled | missed

pub fn Entry.state(self, now: Int, is_night_over: Bool) -> OrderState {
  claim (result == :filled) == (@count == 150)
  claim (result == :open) == (@count != 150 and now < @due and not is_night_over)

  if @count == order_size { return :filled }
  if now >= @due or is_night_over { :missed } else { :open }
}

// A stroller belongs to no occasion's crowd.
pub data Sale { buyer: Occasion?, tick: Int }

// `gave_up` counts the people who have been paid for their wasted wait.
pub type Books {
  pub readonly entries: List<Entry>,
  pub readonly sold: Int = 0,
  pub readonly gave_up: Int = 0,
  pub readonly sales: ProofOnly<List<Sale>> = proof_only([]),
}
  claim @sold == @sales.size
  // An order counts the sales to its own crowd that were in time, and stops at 150.
  claim every entry in @entries { entry.count == min(served_in_time(@sales, entry), 150) }

pub spec fn served_in_time(sales: [Sale], entry: Entry) -> Int {
  sales.count(sale => sale.buyer == some(entry.occasion) and sale.tick < entry.due)
}

pub fn Books.new(orders: [CrowdOrder]) -> Books {
  claim result.are_for(orders) and result.sales.is_empty() and result.gave_up == 0

  Books { entries: orders.map(order => Entry { occasion: order.occasion, due: order.due }) }
}

pub spec fn Books.are_for(self, orders: [CrowdOrder]) -> Bool {
  @entries.size == orders.size
    and (every k, entry in @entries {
      entry.occasion == orders[k].occasion and entry.due == orders[k].due
    })
}

// No order has been added, dropped, moved to another crowd or given more time.
pub spec fn Books.have_the_orders_of(self, before: Books) -> Bool {
  @entries.size == before.entries.size
    and (every k, entry in @entries {
      entry.occasion == before.entries[k].occasion and entry.due == before.entries[k].due
    })
}

pub fn Books.record_sale(edit self, sale: Sale) {
  claim @sales == old @sales + [sale] and @gave_up == old @gave_up
  claim @have_the_orders_of(old self)

  for edit entry in @entries {
    if sale.buyer == entry.occasion and sale.tick < entry.due and entry.count < order_size {
      entry.count += 1
    }
  }

  @sold += 1
  @sales = proof_only(@sales + [sale])
}

pub fn Books.pay_for_waiting(edit self, people: Size) { @gave_up += people }

// These are in naira.
pub data Takings { sticks: Int, orders: Int, paid_out: Int }

pub fn Takings.total(self) -> Int { @sticks + @orders - @paid_out }

// They're worked out afresh each time, so no order can be paid for twice.
pub fn Books.takings(self) -> Takings {
  spec filled = @entries.count(entry => served_in_time(@sales, entry) >= 150)

  claim result.sticks == 500 * @sales.size and result.paid_out == 200 * @gave_up
  claim result.orders == 100_000 * filled
  claim result.total() == 500 * @sales.size + 100_000 * filled - 200 * @gave_up

  Takings {
    sticks: @sold * stick_price,
    orders: @entries.count(entry => entry.count == order_size) * order_bonus,
    paid_out: @gave_up * apology,
  }
}
