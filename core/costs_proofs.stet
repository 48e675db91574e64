// A lemma about bills.

part of costs

proof fn keeps_one_vendor(before: Record, after: Record, bill: Bill, amount: Money) {
  require before.knows_its_vendor(), before.is_owed_to_one_vendor()
  require before.is_open_to(bill), after.has_voucher(before, bill, amount)
  claim after.knows_its_vendor() and after.is_owed_to_one_vendor()
}
