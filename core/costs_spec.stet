// What services and bills are accepted, and what they change, for the claims in costs.stet.

part of costs

pub spec fn Costs.has_service(self, id: Name) -> Bool {
  any record in @records { is_same(record.actual.id, id) }
}

// Someone bears all of the service, any parts are valid, and it has a price that fits.
pub spec fn Costs.can_record(self, plan: Plan, actual: Actual, limit: Money) -> Bool {
  can_pair(plan, actual) and every price: Amount {
    if gives_price(plan.terms.tariffs, actual.service, actual.quantity, actual.price, price) {
      @turnover.units + price.units <= limit.units
    }
  }
}

spec fn can_pair(plan: Plan, actual: Actual) -> Bool {
  has_price(plan, actual)
    and can_divide(plan, actual)
    and if actual.cause is some(name) {
      actual.parts.is_empty() and any cause in plan.causes { is_same(cause.name, name) }
    } else {
      is_all_in_parts(actual)
        or any planned in plan.items { planned.is_for(actual.service, actual.occasion) }
    }
}

// The service has been added with no bills, under an id of its own, and the others are as they
// were.
pub spec fn Costs.has_added(self, before: Costs, actual: Actual) -> Bool {
  @records.size == before.records.size + 1
    and (every at, record in before.records {
      @records[at] == record and not is_same(record.actual.id, actual.id)
    })
    and @records.last() is some(added)
    and added.actual == actual
    and added.billed is none
    and added.vouchers.is_empty()
}

// The service with this id has been replaced and has kept its bills, and the others are as they
// were.
pub spec fn Costs.has_corrected(self, before: Costs, actual: Actual) -> Bool {
  @records.size == before.records.size
    and before.records.any(record => is_same(record.actual.id, actual.id))
    and every at, record in before.records {
      if is_same(record.actual.id, actual.id) {
        @records[at].actual == actual
          and @records[at].billed == record.billed
          and @records[at].vendor == record.vendor
          and @records[at].vouchers == record.vouchers
      } else {
        @records[at] == record
      }
    }
}

pub spec fn Costs.are_paired_in(self, plan: Plan) -> Bool {
  every record in @records { record.is_paired_in(plan) }
}

// The record has the estimated item for its service and occasion if there is one, the cause that
// it names, its parts, and its quoted or tariff price.
pub spec fn Record.is_paired_in(self, plan: Plan) -> Bool {
  is_paired(plan, @actual, @item, @cause, @price) and @division.is_for(plan, @actual)
}

spec fn is_paired(plan: Plan, actual: Actual, item: Size?, cause: Size?, price: Amount) -> Bool {
  opaque
  (if item is some(found) { found < plan.items.size })
    and (every at, planned in plan.items {
      planned.is_for(actual.service, actual.occasion) == (item == at)
    })
    and (if actual.cause is some(name) {
      cause is some(at)
        and at < plan.causes.size
        and is_same(plan.causes[at].name, name)
        and actual.parts.is_empty()
    } else {
      cause is none
    })
    and gives_price(plan.terms.tariffs, actual.service, actual.quantity, actual.price, price)
}

// The bill is new, is for known services that are open to it, and fits. It takes none of them below
// zero.
pub spec fn Costs.can_take(self, bill: Bill, limit: Money) -> Bool {
  (every _, earlier in @bills { not earlier.is_same_as(bill) })
    and @has_services_for(bill.charges)
    and @turnover.units + bill.charges.sum(charge => charge.amount.units.abs()) <= limit.units
    and every record in @records {
      if bill.charges.any(charge => is_same(charge.id, record.actual.id)) {
        record.is_open_to(bill)
          and (record.billed else 0) + charged_for(record.actual.id, bill.charges) >= 0
      }
    }
}

spec fn Bill.is_same_as(self, other: Bill) -> Bool {
  is_same(@vendor, other.vendor) and is_same(@number, other.number)
}

spec fn Costs.has_services_for(self, charges: [Charge]) -> Bool {
  opaque
  every charge in charges { @has_service(charge.id) }
}

// A note is from the service's vendor, and an ordinary bill comes when its bills so far come to 0.
spec fn Record.is_open_to(self, bill: Bill) -> Bool {
  opaque
  if bill.is_adjustment { @is_billed_by(bill.vendor) } else { (@billed else 0) == 0 }
}

spec fn Record.is_billed_by(self, name: Name) -> Bool {
  @vendor is some(vendor) and is_same(vendor, name)
}

// What a list of charges comes to for the service with this id.
pub spec fn charged_for(id: Name, charges: [Charge]) -> Money {
  charges.sum(charge => if is_same(charge.id, id) { charge.amount } else { 0 })
}

// The bill has added its charges for this service to what was billed for it. If it has none, the
// service is as it was.
pub spec fn Record.has_taken(self, before: Record, bill: Bill) -> Bool {
  if not bill.charges.any(charge => is_same(charge.id, before.actual.id)) { return self == before }
  amount = charged_for(before.actual.id, bill.charges)
  @has_voucher(before, bill, amount)
}

spec fn Record.has_voucher(self, before: Record, bill: Bill, amount: Money) -> Bool {
  @actual == before.actual
    and @item == before.item
    and @cause == before.cause
    and @price == before.price
    and @division == before.division
    and @billed is some(billed)
    and billed == (before.billed else 0) + amount
    and (if bill.is_adjustment { @vendor == before.vendor } else { @vendor == bill.vendor })
    and @vouchers.size == before.vouchers.size + 1
    and before.vouchers.is_prefix_of(@vouchers)
    and @vouchers.last() is some(voucher)
    and voucher.vendor == bill.vendor
    and voucher.number == bill.number
    and voucher.amount == amount
}

// A service has a vendor once it's billed, and its last bill or note is from that vendor.
spec fn Record.knows_its_vendor(self) -> Bool {
  last = @vouchers.last() else return @vendor is none and @billed is none
  @billed is not none and @is_billed_by(last.vendor)
}

// What's been billed for the service is just what its latest vendor's own bills and notes come to.
// Any other vendor's come to 0.
spec fn Record.is_owed_to_one_vendor(self) -> Bool {
  opaque
  every vendor: Name {
    is_latest = @vouchers.last() is some(last) and is_same(last.vendor, vendor)
    billed_by(vendor, @vouchers) == if is_latest { @billed else 0 } else { 0 }
  }
}

spec fn billed_by(vendor: Name, vouchers: [Voucher]) -> Money {
  vouchers.sum(voucher => if is_same(voucher.vendor, vendor) { voucher.amount } else { 0 })
}

// What all the vendors have billed, and the price of what they haven't billed yet.
pub spec fn Costs.total(self) -> Money { charged_by(@bills.values()) + unbilled_in(@records) }

spec fn billed_in(records: [Record]) -> Money { records.sum(record => record.billed else 0) }

spec fn unbilled_in(records: [Record]) -> Money {
  records.sum(record => if record.billed is none { record.price } else { 0 })
}

spec fn charged_by(bills: [Bill]) -> Money {
  bills.sum(bill => bill.charges.sum(charge => charge.amount))
}
