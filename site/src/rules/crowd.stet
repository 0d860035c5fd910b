// Who has smelled the smoke.
import ../town/people { Person }
import ../town/venues { Occasion }
import ./grid { Point }
import ./mote { Mote }
import ./smoke { Smoke }

// Everyone takes a breath five times a second, and they take turns.
const breath_ticks = 12

// Someone who wants suya. No other module can make one, and here only `sniff` does. The stall takes
// nothing else into its queue, so nobody can join whom the smoke hasn't reached.
pub type Customer {
  pub readonly number: Size,
  pub readonly smelled_at: Point,
  pub readonly occasion: Occasion?,
}

pub type Crowd { pub readonly people: List<Person>, pub readonly has_smelled: List<Bool> }
  where has_smelled.size == people.size

pub fn Crowd.new(take people: List<Person>) -> Crowd {
  Crowd { has_smelled: List.filled(people.size, false), people }
}

pub fn Crowd.lured_from(self, occasion: Occasion) -> Int {
  var lured = 0
  for number, person in @people {
    if @has_smelled[number] and person.occasion == occasion { lured += 1 }
  }

  lured
}

pub spec fn Crowd.is_customer(self, number: Int) -> Bool {
  0 <= number < @people.size and @has_smelled[number]
}

// Whether this person is breathing in, in a cell that has a wisp of smoke in it, for the first
// time.
pub spec fn Crowd.catches_scent(self, number: Int, wisps: [Mote], tick: Int) -> Bool {
  0 <= number < @people.size
    and not @has_smelled[number]
    and number % breath_ticks == tick % breath_ticks
    and wisps.any(wisp => wisp.at.cell() == @people[number].at(tick).cell())
}

// Returns the people who have just smelled the smoke.
pub fn Crowd.sniff(edit self, smoke: Smoke, tick: Size) -> List<Customer> {
  claim (old self).are_the_smellers(result, smoke, tick)
  claim every number in 0..@people.size {
    @has_smelled[number] == ((old @has_smelled)[number] or includes(result, number))
  }

  claim every number: Int {
    times_in(result, number) == Int(@is_customer(number)) - Int((old self).is_customer(number))
  }

  claim identical(@people, old @people)
  claim every customer in result { customer.occasion == @people[customer.number].occasion }

  customers = @find_smellers(smoke, tick)
  for customer in customers { @has_smelled[customer.number] = true }
  customers
}

// Only those whom the smoke reaches become customers, all of them do, and nobody does twice.
spec fn Crowd.are_the_smellers(self, customers: [Customer], smoke: Smoke, tick: Int) -> Bool {
  (every customer in customers { @catches_scent(customer.number, smoke.wisps, tick) })
    and (every number in 0..@people.size {
      if @catches_scent(number, smoke.wisps, tick) { includes(customers, number) }
    })
    and (every k in 1..customers.size { customers[k - 1].number < customers[k].number })
}

spec fn includes(customers: [Customer], number: Int) -> Bool {
  customers.any(customer => customer.number == number)
}

pub spec fn times_in(customers: [Customer], number: Int) -> Int {
  customers.count(customer => customer.number == number)
}

fn Crowd.find_smellers(self, smoke: Smoke, tick: Size) -> List<Customer> {
  claim @are_the_smellers(result, smoke, tick)
  claim every number: Int { times_in(result, number) == Int(includes(result, number)) }
  claim every customer in result { customer.occasion == @people[customer.number].occasion }

  var customers = List<Customer>()
  for number in tick % breath_ticks..@people.size by breath_ticks {
    invariant every earlier in 0..number {
      if @catches_scent(earlier, smoke.wisps, tick) { includes(customers, earlier) }
    }

    invariant number % breath_ticks == tick % breath_ticks
    invariant every customer in customers {
      customer.number < number and @catches_scent(customer.number, smoke.wisps, tick)
    }

    invariant every k in 1..customers.size { customers[k - 1].number < customers[k].number }

    if @has_smelled[number] { continue }
    at = @people[number].at(tick)
    if smoke.reaches(at.cell()) {
      customers.push(Customer { number, smelled_at: at, occasion: @people[number].occasion })
    }
  }

  customers
}
