// Turns a ship's prepaid port estimate into a final account for its owner and each of its hirers.

pub module

import ./core/money
import ./core/tariff

pub type Millionths = tariff.Millionths

pub type Rate = tariff.Rate

pub type Thousandths = tariff.Thousandths

pub type Money = money.Money
pub type Amount = money.Amount
pub type Quantity = tariff.Quantity
pub type Tariff = tariff.Tariff
pub type Step = tariff.Step
