// The services that the ship really had, and the vendors' bills for them.

part costs_spec, costs_proofs

import ./division { Division, Part, can_divide, has_price, is_all_in_parts }
import ./money { Amount, Money }
import ./name { Key, Name, is_index, is_same, key, known_key }
import ./plan { Plan, title }
import ./problem { Problem }
import ./size_limit { turnover_within_limit }
import ./tariff { Quantity }
import ./terms { gives_price }

// A service that the ship had. It's paired with the estimated item that has the same service and
// occasion. If there's none, it was added, and needs a cause or has to be wholly in parts.
pub data Actual {
  id: Name,  // what bills call it, such as a job number
  service: Name,
  occasion: Name? = none,
  quantity: Quantity = 1,
  price: Amount? = none,  // for the whole quantity, in place of the tariff
  cause: Name? = none,    // bears whatever the estimate doesn't cover

  // These take the place of `cause`. Each is borne by its own cause, whatever was planned.
  parts: List<Part> = [],
}

pub data Bill {
  vendor: Name,
  number: Name,
  charges: Charges,
  is_adjustment: Bool = false,  // a credit or debit note, for services that this vendor has billed
}

pub type Charges = List<Charge> where not it.is_empty(), "can't be empty"
pub data Charge { id: Name, amount: Money }

// What one bill charged for one service.
pub data Voucher { vendor: Name, number: Name, amount: Money }

// An actual service, with its positions in the plan and what it has cost.
pub data Record {
  actual: Actual,
  item: Size?,
  cause: Size?,
  price: Amount,
  division: Division,
  billed: Amount? = none,
  vendor: Name? = none,  // on its latest ordinary bill
  vouchers: List<Voucher> = [],
} where item is not none or cause is not none or division.is_wholly_in_parts()

// The price stands in until the first bill, which replaces it.
pub fn Record.cost(self) -> Amount { @billed else @price }

// What the quantity that's in no part costs, which for most services is the whole cost.
pub fn Record.rest_cost(self) -> Amount { @division.rest_cost(@cost()) }

// A service that was called off costs nothing, and no bill is expected for it.
pub fn Record.awaits_bill(self) -> Bool { @billed is none and @price > 0 }

pub type Costs {
  pub readonly records: List<Record> = [],
  pub readonly bills: Map<(Key, Key), Bill> = Map(),  // by vendor and number
  record_at: Map<Key, Size> = Map(),

  // Every price and charge so far, without its sign. A method refuses an entry that would take
  // this past the `limit` that it's given. size_limit.stet says why.
  pub readonly turnover: Amount = 0,
}
  // Each cent on a bill has gone to exactly one service.
  claim billed_in(@records) == charged_by(@bills.values())

  // Each bill is kept under its own vendor and number, so none is there twice.
  claim every identity, bill in @bills {
    known_key(bill.vendor) == identity.0 and known_key(bill.number) == identity.1
  }
  claim is_index(@record_at, @records.map(record => record.actual.id))
  claim every record in @records { record.knows_its_vendor() and record.is_owed_to_one_vendor() }

pub fn Costs.new() -> Costs { Costs {} }

pub fn Costs.add_actual(edit self, plan: Plan, actual: Actual, limit: Money) fails Problem {
  claim if fails { identical(self, old self) }
  claim succeeds
    == (not (old self).has_service(actual.id) and (old self).can_record(plan, actual, limit))
  claim if succeeds { @has_added(old self, actual) }
  claim if (old self).are_paired_in(plan) { @are_paired_in(plan) }

  if @record_at.has(key(actual.id)) { fail Problem.repeated(:service, actual.id) }
  record = record_of(plan, actual)
  proof plan.has_one_price(actual.service, actual.quantity)
  @turnover = turnover_within_limit(@turnover, record.price, limit)
  @record_at[key(actual.id)] = @records.size
  @records.push(record)
}

// Replaces the service that has this id, and keeps its bills.
pub fn Costs.correct_actual(edit self, plan: Plan, actual: Actual, limit: Money) fails Problem {
  claim if fails { identical(self, old self) }
  claim succeeds
    == ((old self).has_service(actual.id) and (old self).can_record(plan, actual, limit))
  claim if succeeds { @has_corrected(old self, actual) }
  claim if (old self).are_paired_in(plan) { @are_paired_in(plan) }

  at = @find(actual.id)
  corrected = record_of(plan, actual)
  proof plan.has_one_price(actual.service, actual.quantity)
  @turnover = turnover_within_limit(@turnover, corrected.price, limit)
  edit record = @records[at]
  record = Record {
    ..corrected,
    billed: record.billed,
    vendor: record.vendor,
    vouchers: replace(edit record.vouchers, []),
  }
}

// Pairs a service with its estimated item and its cause, prices it, and divides it into its parts.
fn record_of(plan: Plan, actual: Actual) -> Record fails Problem {
  claim succeeds == can_pair(plan, actual)
  claim if succeeds { result.actual == actual and result.is_paired_in(plan) }
  claim if succeeds {
    result.billed is none and result.vendor is none and result.vouchers.is_empty()
  }

  item = plan.find_item(actual.service, actual.occasion)
  cause = cause_of(plan, actual)

  // With no item and no cause, the parts have to bear it all. That's tested twice, so that the
  // agent hears of the likeliest mistake. A service with no parts is asked for a cause before a
  // price, and parts are called too small only once the division has found no other fault in them.
  nobody_bears_the_rest = item is none and cause is none
  if nobody_bears_the_rest and actual.parts.is_empty() {
    fail Problem.no_cause(title(actual.service, actual.occasion))
  }

  price = actual.price else plan.price(actual.service, actual.quantity)
  division = Division.new(plan, actual)
  if nobody_bears_the_rest and not division.is_wholly_in_parts() {
    fail Problem.parts_too_small(title(actual.service, actual.occasion))
  }

  Record { actual, item, cause, price, division }
}

// The position in the plan of the service's own cause, if it names one.
fn cause_of(plan: Plan, actual: Actual) -> Size? fails Problem {
  cause = plan.find_cause(try actual.cause)
  if not actual.parts.is_empty() {
    fail Problem.cause_beside_parts(title(actual.service, actual.occasion))
  }

  cause
}

pub fn Costs.add_bill(edit self, bill: Bill, limit: Money) fails Problem {
  claim if fails { identical(self, old self) }
  claim if succeeds { @bills.values() == (old @bills).values() + [bill] }
  claim succeeds == (old self).can_take(bill, limit)
  claim if succeeds { @turnover <= limit }

  // Each charge goes to the service that it names, and to no other.
  claim @records.size == (old @records).size
  claim if succeeds {
    every at, record in old @records { @records[at].has_taken(record, bill) }
  }

  if @bills.has(bill.identity()) {
    fail Problem.repeated(:bill, title(bill.vendor, bill.number))
  }

  var turnover = @turnover, amounts = Map<Size, Money>()
  for done, charge in bill.charges {
    invariant amounts.values().sum() == bill.charges[..done].sum(each => each.amount)
    invariant turnover.units
      == @turnover.units + bill.charges[..done].sum(each => each.amount.units.abs())
    invariant @has_services_for(bill.charges[..done])
    invariant done == 0 or turnover.units <= limit.units
    invariant every at, record in @records {
      (amounts.get(at) else 0) == charged_for(record.actual.id, bill.charges[..done])
    }

    invariant every at, record in @records {
      amounts.has(at) == bill.charges[..done].any(each => is_same(each.id, record.actual.id))
    }

    turnover = turnover_within_limit(turnover, charge.amount, limit)
    amounts.get_or_insert(@find(charge.id), 0) += charge.amount
  }

  prove @has_services_for(bill.charges)
  by_service = amounts.entry_list()
  for entry in by_service { @records[entry.key].check_charge(entry.value, bill) }

  prove @can_take(bill, limit)
  add_vouchers(edit @records, bill, by_service)
  prove every entry in by_service {
    @records[entry.key].knows_its_vendor() and @records[entry.key].is_owed_to_one_vendor()
  } by {
    keeps_one_vendor((old @records)[entry.key], @records[entry.key], bill, entry.value)
  }

  @turnover = turnover
  @bills[bill.identity()] = bill
}

fn Bill.identity(self) -> (Key, Key) { (key(@vendor), key(@number)) }

fn add_vouchers(edit records: List<Record>, bill: Bill, amounts: [MapEntry<Size, Money>]) {
  proved require amounts.all_distinct(entry => entry.key)
  claim billed_in(records) == billed_in(old records) + amounts.sum(entry => entry.value)
  claim records.size == (old records).size
  claim every at, record in old records {
    records[at] == record or amounts.any(entry => entry.key == at)
  }

  claim every entry in amounts {
    records[entry.key].has_voucher((old records)[entry.key], bill, entry.value)
  }

  for done, entry in amounts {
    invariant every each in amounts[..done] {
      records[each.key].has_voucher((old records)[each.key], bill, each.value)
    }

    invariant every at, record in old records {
      records[at] == record or amounts[..done].any(each => each.key == at)
    }

    edit record = records[entry.key]
    record.billed = (record.billed else 0) + entry.value
    if not bill.is_adjustment { record.vendor = bill.vendor }
    record.vouchers.push(Voucher { vendor: bill.vendor, number: bill.number, amount: entry.value })
  }
}

// A second bill for a service is most often the first one again under a new number, so it has to
// say that it's an adjustment, unless the first has come to 0. Another vendor's note may be an
// earlier one under a new spelling, or be meant for another service.
fn Record.check_charge(self, amount: Money, bill: Bill) fails Problem {
  claim succeeds == (@is_open_to(bill) and (@billed else 0) + amount >= 0)

  if bill.is_adjustment {
    vendor = @vendor else fail Problem.not_billed(@actual.id)
    if key(vendor) != key(bill.vendor) { fail Problem.wrong_vendor(@actual.id, vendor) }
  } else if (@billed else 0) > 0 {
    fail Problem.already_billed(@actual.id)
  }

  if (@billed else 0) + amount < 0 { fail Problem.credit_too_large(@actual.id) }
}

fn Costs.find(self, id: Str) -> Size fails Problem {
  claim if succeeds { result < @records.size }
  claim every at, record in @records {
    is_same(record.actual.id, id) == (succeeds and result == at)
  }

  @record_at.get(key(id)) else fail Problem.unknown(:service, id)
}
