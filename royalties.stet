// Calculates what a company owes for a run of notated dances. This is all that other projects see.

pub module

import ./src/box_office
import ./src/invoice
import ./src/money
import ./src/printout
import ./src/problem
import ./src/royalty
import ./src/run as entered
import ./src/running_time
import ./src/statement

pub fn calculate(run: Run) -> Invoice fails Problem | TooLarge { invoice.calculate(run) }

// Lays out an invoice for people to read.
pub fn render(bill: Invoice) -> Text { printout.render(bill) }

// What the archive enters.
pub type Run = entered.Run
pub type Evening = entered.Evening
pub type Program = entered.Program
pub type Cost = entered.Cost
pub type Holder = entered.Holder
pub type Agreement = entered.Agreement
pub type Role = entered.Role
pub type Guarantee = entered.Guarantee
pub type Fee = entered.Fee
pub type FeeKind = entered.FeeKind
pub type Stage = entered.Stage
pub type Record = entered.Record
pub type Count = entered.Count
pub type Entry = entered.Entry
pub type Name = entered.Name
pub type RunningTime = running_time.RunningTime
pub type Seconds = running_time.Seconds
pub type Amount = money.Amount
pub type Money = money.Money
pub type Percent = money.Percent
pub type Quantity = money.Quantity

// What it gets back.
pub type Invoice = invoice.Invoice
pub type Settlement = box_office.Settlement
pub type Share = box_office.Share
pub type Statement = statement.Statement
pub type Charge = statement.Charge
pub type Royalty = royalty.Royalty
pub type Earning = royalty.Earning

// Why a run is refused.
pub type Problem = problem.Problem
pub type TooLarge = money.TooLarge
