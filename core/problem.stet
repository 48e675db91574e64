// The reasons why terms or an entry can be refused.

import ./money { Amount }

pub table Subject | noun: Str {
  party           | "party"
  tariff          | "tariff"
  heading         | "heading"
  cause           | "cause"
  item            | "estimated item"
  service         | "service"
  bill            | "bill"
  payment         | "payment"
  consent         | "consent"
}

pub type Problem =
  | unknown(Subject, name: Text)
  | repeated(Subject, name: Text)
  | nobody_bears(Subject, name: Text)
  | no_price(service: Text)
  | no_cause(service: Text)
  | cause_beside_parts(service: Text)
  | cause_in_two_parts(cause: Text)
  | parts_too_large(service: Text)
  | parts_too_small(service: Text)
  | already_billed(id: Text)
  | not_billed(id: Text)
  | wrong_vendor(id: Text, vendor: Text)  // names the vendor that did bill the service
  | credit_too_large(id: Text)
  | refund_too_large(party: Text, credit: Amount)
  | nothing_to_reverse(party: Text, reference: Text)
  | nothing_to_withdraw(party: Text, reference: Text)
  | too_large

pub Problem is Shown {
  fn text(self) -> Text {
    match self {
      :unknown(subject, name) => "there's no {subject.noun} called '{name}'"
      :repeated(subject, name) => "the {subject.noun} '{name}' has been entered already"
      :nobody_bears(subject, name) => "no party has a share of the {subject.noun} '{name}'"
      :no_price(service) => "'{service}' has no tariff, so it needs a price"
      :no_cause(service) => "'{service}' isn't in the estimate, so it needs a cause"
      :cause_beside_parts(service) => "'{service}' can have a cause or parts, but not both"
      :cause_in_two_parts(cause) => "the cause '{cause}' is in more than one part"
      :parts_too_large(service) => "the parts of '{service}' come to more than its quantity"
      :parts_too_small(service) =>
        "'{service}' isn't in the estimate, so its parts have to come to its whole quantity"
      :already_billed(id) => "'{id}' has been billed already, so only an adjustment can change it"
      :not_billed(id) => "'{id}' has no bill to adjust"
      :wrong_vendor(id, vendor) =>
        "'{id}' was billed by '{vendor}', so no other vendor can adjust it"
      :credit_too_large(id) => "'{id}' would be credited with more than was billed for it"
      :refund_too_large(party, credit) => "'{party}' has only {credit} to be refunded"
      :nothing_to_reverse(party, reference) =>
        "'{party}' has no payment or refund '{reference}' to reverse"
      :nothing_to_withdraw(party, reference) => "'{party}' has no consent '{reference}' to withdraw"
      :too_large => "an amount or a total is too large to count in cents"
    }
  }
}
