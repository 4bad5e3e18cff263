// Recomputes interest and penalties after a tax assessment changes. This is all that other programs
// see of the library. Each type is described where it's declared, in src/.
pub module

import ./src/corrections
import ./src/money
import ./src/next
import ./src/overlaps
import ./src/penalty
import ./src/records
import ./src/schedule
import ./src/unwind as proved

// What an office supplies.
pub type Records = records.Records
pub type Assessment = records.Assessment
pub type Payment = records.Payment
pub type RateChange = records.RateChange
pub type Suspension = records.Suspension
pub type PostedEntry = records.PostedEntry
pub type Item = records.Item
pub type PenaltyRule = penalty.Rule
pub type Correction = corrections.Correction

// What it gets back.
pub type Statement = proved.Statement
pub type YearChange = proved.YearChange
pub type Figures = proved.Figures
pub type Overlap = overlaps.Overlap
pub type Share = overlaps.Share
pub type Line = schedule.Line
pub type Action = schedule.Action

// Why a case is refused.
pub type Problem = records.Problem
pub type TooLarge = money.TooLarge

pub type Money = money.Money
pub type Amount = money.Amount
pub type SignedAmount = money.SignedAmount
pub type Percent = money.Percent

// Works out the taxpayer's years as they stand and as corrected, and what to post between the two.
pub fn unwind(records: Records, corrections: [Correction]) -> Statement fails Problem | TooLarge {
  claim same as proved.unwind

  proved.unwind(records, corrections)
}

// The records as they stand once the corrections and the schedule are posted. To correct the
// taxpayer again, pass them to `unwind`.
pub fn next_records(records: Records, corrections: [Correction]) -> Records
    fails Problem | TooLarge {
  claim same as next.next_records

  next.next_records(records, corrections)
}
