// Turns a ship's prepaid port estimate into a final account for its owner and each of its hirers.

pub module

import ./core/account
import ./core/account_cost
import ./core/call
import ./core/costs
import ./core/division
import ./core/ledger
import ./core/money
import ./core/name
import ./core/plan
import ./core/problem
import ./core/tariff
import ./core/terms

// Start here. Its methods take each entry, and draw up the accounts.
pub type PortCall = call.PortCall

// Numbers and names.
pub type Money = money.Money
pub type Amount = money.Amount
pub type Positive = ledger.Positive
pub type Name = name.Name
pub type Quantity = tariff.Quantity
pub type Thousandths = tariff.Thousandths
pub type Rate = tariff.Rate
pub type Millionths = tariff.Millionths
pub type Percent = terms.Percent
pub type CommissionPercent = terms.CommissionPercent
pub type Hundredths = terms.Hundredths

// What's agreed before the ship arrives.
pub type Terms = terms.Terms
pub type Tariff = tariff.Tariff
pub type Step = tariff.Step
pub type Item = terms.Item
pub type PlannedQuantity = terms.PlannedQuantity
pub type Agreement = terms.Agreement
pub type Party = terms.Party
pub type Tolerance = terms.Tolerance
pub type Shares = terms.Shares
pub type Weight = terms.Weight

// What happens during and after the call.
pub type Actual = costs.Actual
pub type Part = division.Part
pub type PartQuantity = division.PartQuantity
pub type Bill = costs.Bill
pub type Charges = costs.Charges
pub type Charge = costs.Charge
pub type Payment = ledger.Payment
pub type Reversal = ledger.Reversal
pub type Consent = ledger.Consent
pub type Withdrawal = ledger.Withdrawal

// What each party is sent.
pub type Account = account.Account
pub type Role = plan.Role
pub type Line = account.Line
pub type Cost = account_cost.Cost
pub type Departure = account_cost.Departure
pub type Voucher = costs.Voucher
pub type Receipt = ledger.Receipt

// Why something was refused.
pub type Problem = problem.Problem
pub type Subject = problem.Subject

// Whether a call takes these for one name, id or reference.
pub fn is_same_name(a: Str, b: Str) -> Bool { name.key(a) == name.key(b) }
