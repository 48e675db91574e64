// The file that an agent keeps for one call: its terms, and then each entry in the order it came.

import json { Json }
import portcall {
  Account, Actual, Bill, Consent, Name, Payment, PortCall, Problem, Reversal, Terms, Withdrawal,
}

data Journal { call: Name, currency: Name, terms: Terms, entries: List<Entry> = [] }

Journal is Json

type Entry =
  | actual(Actual)
  | correction(Actual)
  | bill(Bill)
  | payment(Payment)
  | refund(Payment)
  | reversal(Reversal)
  | consent(Consent)
  | withdrawal(Withdrawal)
  | issue

Entry is Json { tag = :member("type") }

// The accounts that were drawn up at one time.
pub data Round { call: Name, currency: Name, is_draft: Bool, accounts: List<Account> }

pub Round is Json

// `place` is a path into the file, as in entries[3].
pub data Refused { place: Text, problem: Problem }

// Returns a round for each issue, and then a draft unless the last entry is an issue.
pub fn replay(source: [u8]) -> List<Round> {
  // A misspelled field, such as "cuase", would otherwise move a cost to the wrong party.
  journal = json.decode_strict<Journal>(source)
  var call = PortCall.new(journal.terms) catch problem { fail Refused { place: "terms", problem } }
  var rounds = List<Round>()
  for at, entry in journal.entries {
    match entry {
      :actual(actual) => call.add_actual(actual)
      :correction(actual) => call.correct_actual(actual)
      :bill(bill) => call.add_bill(bill)
      :payment(payment) => call.receive(payment)
      :refund(payment) => call.refund(payment)
      :reversal(reversal) => call.reverse(reversal)
      :consent(consent) => call.add_consent(consent)
      :withdrawal(withdrawal) => call.withdraw(withdrawal)
      :issue => rounds.push(journal.round(call.issue(), is_draft: false))
    } catch problem {
      fail Refused { place: "entries[{at}]", problem }
    }
  }

  if journal.entries.last() is not some(:issue) {
    rounds.push(journal.round(call.draft(), is_draft: true))
  }

  rounds
}

fn Journal.round(self, take accounts: List<Account>, is_draft: Bool) -> Round {
  Round { call: @call, currency: @currency, is_draft, accounts }
}
