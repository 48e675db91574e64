// The services that the ship really had, and the vendors' bills for them.

import ./division { Division, Part, can_divide, has_price, is_all_in_parts }
import ./money { Amount, Money }
import ./name { Key, Name, is_index, is_same, key, known_key }
import ./plan { Plan, title }
import ./problem { Problem }
import ./size_limit { turnover_within_limit }
import ./tariff { Quantity }
import ./terms { gives_price }

// A service that the ship had. It's paired with the estimated item that has the same service and
// occasion. If there's none, it was added, and needs a cause or has to be wholly in parts.
pub data Actual {
  id: Name,  // what bills call it, such as a job number
  service: Name,
  occasion: Name? = none,
  quantity: Quantity = 1,
  price: Amount? = none,  // for the whole quantity, in place of the tariff
  cause: Name? = none,    // bears whatever the estimate doesn't cover

  // These take the place of `cause`. Each is borne by its own cause, whatever was planned.
  parts: List<Part> = [],
}

pub data Bill {
  vendor: Name,
  number: Name,
  charges: Charges,
  is_adjustment: Bool = false,  // a credit or debit note, for services that this vendor has billed
}

pub type Charges = List<Charge> where not it.is_empty(), "can't be empty"
pub data Charge { id: Name, amount: Money }

// What one bill charged for one service.
pub data Voucher { vendor: Name, number: Name, amount: Money }

// An actual service, with its positions in the plan and what it has cost.
pub data Record {
  actual: Actual,
  item: Size?,
  cause: Size?,
  price: Amount,
  division: Division,
  billed: Amount? = none,
  vendor: Name? = none,  // on its latest ordinary bill
  vouchers: List<Voucher> = [],
} where item is not none or cause is not none or division.is_wholly_in_parts()

// The price stands in until the first bill, which replaces it.
pub fn Record.cost(self) -> Amount { @billed else @price }

// What the quantity that's in no part costs, which for most services is the whole cost.
pub fn Record.rest_cost(self) -> Amount { @division.rest_cost(@cost()) }

// The record has the estimated item for its service and occasion if there is one, the cause that
// it names, its parts, and its quoted or tariff price.
pub spec fn Record.is_paired_in(self, plan: Plan) -> Bool {
  is_paired(plan, @actual, @item, @cause, @price) and @division.is_for(plan, @actual)
}

spec fn is_paired(plan: Plan, actual: Actual, item: Size?, cause: Size?, price: Amount) -> Bool {
  opaque
  (if item is some(found) { found < plan.items.size })
    and (every at, planned in plan.items {
      planned.is_for(actual.service, actual.occasion) == (item == at)
    })
    and (if actual.cause is some(name) {
      cause is some(at)
        and at < plan.causes.size
        and is_same(plan.causes[at].name, name)
        and actual.parts.is_empty()
    } else {
      cause is none
    })
    and gives_price(plan.terms.tariffs, actual.service, actual.quantity, actual.price, price)
}

// A service that was called off costs nothing, and no bill is expected for it.
pub fn Record.awaits_bill(self) -> Bool { @billed is none and @price > 0 }

pub type Costs {
  pub readonly records: List<Record> = [],
  pub readonly bills: Map<(Key, Key), Bill> = Map(),  // by vendor and number
  record_at: Map<Key, Size> = Map(),

  // Every price and charge so far, without its sign. A method refuses an entry that would take
  // this past the `limit` that it's given. size_limit.stet says why.
  pub readonly turnover: Amount = 0,
}
  // Each cent on a bill has gone to exactly one service.
  claim billed_in(@records) == charged_by(@bills.values())

  // Each bill is kept under its own vendor and number, so none is there twice.
  claim every identity, bill in @bills {
    known_key(bill.vendor) == identity.0 and known_key(bill.number) == identity.1
  }
  claim is_index(@record_at, @records.map(record => record.actual.id))
  claim every record in @records { record.knows_its_vendor() and record.is_owed_to_one_vendor() }

// A service has a vendor once it's billed, and its last bill or note is from that vendor.
spec fn Record.knows_its_vendor(self) -> Bool {
  last = @vouchers.last() else return @vendor is none and @billed is none
  @billed is not none and @is_billed_by(last.vendor)
}

// A note is from the service's vendor, and an ordinary bill comes when its bills so far come to 0.
spec fn Record.is_open_to(self, bill: Bill) -> Bool {
  opaque
  if bill.is_adjustment { @is_billed_by(bill.vendor) } else { (@billed else 0) == 0 }
}

spec fn Record.is_billed_by(self, name: Name) -> Bool {
  @vendor is some(vendor) and is_same(vendor, name)
}

// What's been billed for the service is just what its latest vendor's own bills and notes come to.
// Any other vendor's come to 0.
spec fn Record.is_owed_to_one_vendor(self) -> Bool {
  opaque
  every vendor: Name {
    is_latest = @vouchers.last() is some(last) and is_same(last.vendor, vendor)
    billed_by(vendor, @vouchers) == if is_latest { @billed else 0 } else { 0 }
  }
}

spec fn billed_by(vendor: Name, vouchers: [Voucher]) -> Money {
  vouchers.sum(voucher => if is_same(voucher.vendor, vendor) { voucher.amount } else { 0 })
}

spec fn billed_in(records: [Record]) -> Money { records.sum(record => record.billed else 0) }

spec fn unbilled_in(records: [Record]) -> Money {
  records.sum(record => if record.billed is none { record.price } else { 0 })
}

spec fn charged_by(bills: [Bill]) -> Money {
  bills.sum(bill => bill.charges.sum(charge => charge.amount))
}

// What a list of charges comes to for the service with this id.
pub spec fn charged_for(id: Name, charges: [Charge]) -> Money {
  charges.sum(charge => if is_same(charge.id, id) { charge.amount } else { 0 })
}

// The bill has added its charges for this service to what was billed for it. If it has none, the
// service is as it was.
pub spec fn Record.has_taken(self, before: Record, bill: Bill) -> Bool {
  if not bill.charges.any(charge => is_same(charge.id, before.actual.id)) { return self == before }
  amount = charged_for(before.actual.id, bill.charges)
  @has_voucher(before, bill, amount)
}

spec fn Record.has_voucher(self, before: Record, bill: Bill, amount: Money) -> Bool {
  @actual == before.actual
    and @item == before.item
    and @cause == before.cause
    and @price == before.price
    and @division == before.division
    and @billed is some(billed)
    and billed == (before.billed else 0) + amount
    and (if bill.is_adjustment { @vendor == before.vendor } else { @vendor == bill.vendor })
    and @vouchers.size == before.vouchers.size + 1
    and before.vouchers.is_prefix_of(@vouchers)
    and @vouchers.last() is some(voucher)
    and voucher.vendor == bill.vendor
    and voucher.number == bill.number
    and voucher.amount == amount
}

// The bill is new, is for known services that are open to it, and fits. It takes none of them below
// zero.
pub spec fn Costs.can_take(self, bill: Bill, limit: Money) -> Bool {
  (every _, earlier in @bills { not earlier.is_same_as(bill) })
    and @has_services_for(bill.charges)
    and @turnover.units + bill.charges.sum(charge => charge.amount.units.abs()) <= limit.units
    and every record in @records {
      if bill.charges.any(charge => is_same(charge.id, record.actual.id)) {
        record.is_open_to(bill)
          and (record.billed else 0) + charged_for(record.actual.id, bill.charges) >= 0
      }
    }
}

spec fn Costs.has_services_for(self, charges: [Charge]) -> Bool {
  opaque
  every charge in charges { @has_service(charge.id) }
}

pub spec fn Costs.has_service(self, id: Name) -> Bool {
  any record in @records { is_same(record.actual.id, id) }
}

// Someone bears all of the service, any parts are valid, and it has a price that fits.
pub spec fn Costs.can_record(self, plan: Plan, actual: Actual, limit: Money) -> Bool {
  can_pair(plan, actual) and every price: Amount {
    if gives_price(plan.terms.tariffs, actual.service, actual.quantity, actual.price, price) {
      @turnover.units + price.units <= limit.units
    }
  }
}

spec fn can_pair(plan: Plan, actual: Actual) -> Bool {
  has_price(plan, actual)
    and can_divide(plan, actual)
    and if actual.cause is some(name) {
      actual.parts.is_empty() and any cause in plan.causes { is_same(cause.name, name) }
    } else {
      is_all_in_parts(actual)
        or any planned in plan.items { planned.is_for(actual.service, actual.occasion) }
    }
}

spec fn Bill.is_same_as(self, other: Bill) -> Bool {
  is_same(@vendor, other.vendor) and is_same(@number, other.number)
}

pub fn Costs.new() -> Costs { Costs {} }

// What all the vendors have billed, and the price of what they haven't billed yet.
pub spec fn Costs.total(self) -> Money { charged_by(@bills.values()) + unbilled_in(@records) }

// The service has been added with no bills, under an id of its own, and the others are as they
// were.
pub spec fn Costs.has_added(self, before: Costs, actual: Actual) -> Bool {
  @records.size == before.records.size + 1
    and (every at, record in before.records {
      @records[at] == record and not is_same(record.actual.id, actual.id)
    })
    and @records.last() is some(added)
    and added.actual == actual
    and added.billed is none
    and added.vouchers.is_empty()
}

// The service with this id has been replaced and has kept its bills, and the others are as they
// were.
pub spec fn Costs.has_corrected(self, before: Costs, actual: Actual) -> Bool {
  @records.size == before.records.size
    and before.records.any(record => is_same(record.actual.id, actual.id))
    and every at, record in before.records {
      if is_same(record.actual.id, actual.id) {
        @records[at].actual == actual
          and @records[at].billed == record.billed
          and @records[at].vendor == record.vendor
          and @records[at].vouchers == record.vouchers
      } else {
        @records[at] == record
      }
    }
}

pub spec fn Costs.are_paired_in(self, plan: Plan) -> Bool {
  every record in @records { record.is_paired_in(plan) }
}

pub fn Costs.add_actual(edit self, plan: Plan, actual: Actual, limit: Money) fails Problem {
  claim if fails { identical(self, old self) }
  claim every at, record in old @records { @records[at].billed == record.billed }
  claim succeeds
    == (not (old self).has_service(actual.id) and (old self).can_record(plan, actual, limit))
  claim if succeeds { @has_added(old self, actual) }
  claim if (old self).are_paired_in(plan) { @are_paired_in(plan) }

  if @record_at.has(key(actual.id)) { fail Problem.repeated(:service, actual.id) }
  record = paired(plan, actual)
  proof plan.has_one_price(actual.service, actual.quantity)
  @turnover = turnover_within_limit(@turnover, record.price, limit)
  @record_at[key(actual.id)] = @records.size
  @records.push(record)
}

// Replaces the service that has this id, and keeps its bills.
pub fn Costs.correct_actual(edit self, plan: Plan, actual: Actual, limit: Money) fails Problem {
  claim if fails { identical(self, old self) }
  claim every at, record in old @records { @records[at].billed == record.billed }
  claim succeeds
    == ((old self).has_service(actual.id) and (old self).can_record(plan, actual, limit))
  claim if succeeds { @has_corrected(old self, actual) }
  claim if (old self).are_paired_in(plan) { @are_paired_in(plan) }

  at = @find(actual.id)
  corrected = paired(plan, actual)
  proof plan.has_one_price(actual.service, actual.quantity)
  @turnover = turnover_within_limit(@turnover, corrected.price, limit)
  edit record = @records[at]
  record = Record {
    ..corrected,
    billed: record.billed,
    vendor: record.vendor,
    vouchers: replace(edit record.vouchers, []),
  }
}

pub fn Costs.add_bill(edit self, bill: Bill, limit: Money) fails Problem {
  claim if fails { identical(self, old self) }
  claim if succeeds { @bills.values() == (old @bills).values() + [bill] }
  claim if (old @bills).has(bill.identity()) { fails }
  claim succeeds == (old self).can_take(bill, limit)
  claim if succeeds { @turnover <= limit }

  // Each charge goes to the service that it names, and to no other.
  claim @records.size == (old @records).size
  claim if succeeds {
    every at, record in old @records { @records[at].has_taken(record, bill) }
  }

  // Only an adjustment changes what has been billed for a service, unless that comes to 0.
  claim if not bill.is_adjustment {
    every at, record in old @records {
      if (record.billed else 0) > 0 { @records[at].billed == record.billed }
    }
  }

  if @bills.has(bill.identity()) {
    fail Problem.repeated(:bill, title(bill.vendor, bill.number))
  }

  var turnover = @turnover, amounts = Map<Size, Money>()
  for done, charge in bill.charges {
    invariant amounts.values().sum() == bill.charges[..done].sum(each => each.amount)
    invariant turnover.units
      == @turnover.units + bill.charges[..done].sum(each => each.amount.units.abs())
    invariant @has_services_for(bill.charges[..done])
    invariant done == 0 or turnover.units <= limit.units
    invariant every at, record in @records {
      (amounts.get(at) else 0) == charged_for(record.actual.id, bill.charges[..done])
    }

    invariant every at, record in @records {
      amounts.has(at) == bill.charges[..done].any(each => is_same(each.id, record.actual.id))
    }

    turnover = turnover_within_limit(turnover, charge.amount, limit)
    amounts.get_or_insert(@find(charge.id), 0) += charge.amount
  }

  prove @has_services_for(bill.charges)
  by_service = amounts.entry_list()
  for entry in by_service { @records[entry.key].check_charge(entry.value, bill) }

  prove @can_take(bill, limit)
  add_vouchers(edit @records, bill, by_service)
  prove every entry in by_service {
    @records[entry.key].knows_its_vendor() and @records[entry.key].is_owed_to_one_vendor()
  } by {
    keeps_one_vendor((old @records)[entry.key], @records[entry.key], bill, entry.value)
  }

  @turnover = turnover
  @bills[bill.identity()] = bill
}

fn Bill.identity(self) -> (Key, Key) { (key(@vendor), key(@number)) }

fn add_vouchers(edit records: List<Record>, bill: Bill, amounts: [MapEntry<Size, Money>]) {
  proved require amounts.all_distinct(entry => entry.key)
  claim billed_in(records) == billed_in(old records) + amounts.sum(entry => entry.value)
  claim records.size == (old records).size
  claim every at, record in old records {
    records[at] == record or amounts.any(entry => entry.key == at)
  }

  claim every entry in amounts {
    records[entry.key].has_voucher((old records)[entry.key], bill, entry.value)
  }

  for done, entry in amounts {
    invariant every each in amounts[..done] {
      records[each.key].has_voucher((old records)[each.key], bill, each.value)
    }

    invariant every at, record in old records {
      records[at] == record or amounts[..done].any(each => each.key == at)
    }

    edit record = records[entry.key]
    record.billed = (record.billed else 0) + entry.value
    if not bill.is_adjustment { record.vendor = bill.vendor }
    record.vouchers.push(Voucher { vendor: bill.vendor, number: bill.number, amount: entry.value })
  }
}

// A second bill for a service is most often the first one again under a new number, so it has to
// say that it's an adjustment, unless the first has come to 0. Another vendor's note may be an
// earlier one under a new spelling, or be meant for another service.
fn Record.check_charge(self, amount: Money, bill: Bill) fails Problem {
  claim succeeds == (@is_open_to(bill) and (@billed else 0) + amount >= 0)

  if bill.is_adjustment {
    vendor = @vendor else fail Problem.not_billed(@actual.id)
    if key(vendor) != key(bill.vendor) { fail Problem.wrong_vendor(@actual.id, vendor) }
  } else if (@billed else 0) > 0 {
    fail Problem.already_billed(@actual.id)
  }

  if (@billed else 0) + amount < 0 { fail Problem.credit_too_large(@actual.id) }
}

proof fn keeps_one_vendor(before: Record, after: Record, bill: Bill, amount: Money) {
  require before.knows_its_vendor(), before.is_owed_to_one_vendor()
  require before.is_open_to(bill), after.has_voucher(before, bill, amount)
  claim after.knows_its_vendor() and after.is_owed_to_one_vendor()
}

fn Costs.find(self, id: Str) -> Size fails Problem {
  claim if succeeds { result < @records.size }
  claim every at, record in @records {
    is_same(record.actual.id, id) == (succeeds and result == at)
  }

  @record_at.get(key(id)) else fail Problem.unknown(:service, id)
}

fn paired(plan: Plan, actual: Actual) -> Record fails Problem {
  claim succeeds == can_pair(plan, actual)
  claim if succeeds { result.actual == actual and result.is_paired_in(plan) }
  claim if succeeds {
    result.billed is none and result.vendor is none and result.vouchers.is_empty()
  }

  item = plan.find_item(actual.service, actual.occasion)
  cause: Size? = if actual.cause is some(name) { plan.find_cause(name) } else { none }
  if cause is not none and not actual.parts.is_empty() {
    fail Problem.cause_beside_parts(title(actual.service, actual.occasion))
  }

  nobody_bears_the_rest = item is none and cause is none
  if nobody_bears_the_rest and actual.parts.is_empty() {
    fail Problem.no_cause(title(actual.service, actual.occasion))
  }

  price = actual.price else plan.price(actual.service, actual.quantity)
  division = Division.new(plan, actual)
  if nobody_bears_the_rest and not division.is_wholly_in_parts() {
    fail Problem.parts_too_small(title(actual.service, actual.occasion))
  }

  Record { actual, item, cause, price, division }
}
