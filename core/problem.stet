// The reasons why terms or an entry can be refused.

pub table Subject | noun: Str {
  party           | "party"
  tariff          | "tariff"
  heading         | "heading"
  cause           | "cause"
  item            | "estimated item"
}

pub type Problem =
  | unknown(Subject, name: Text)
  | repeated(Subject, name: Text)
  | nobody_bears(Subject, name: Text)
  | no_price(service: Text)
  | too_large

pub Problem is Shown {
  fn text(self) -> Text {
    match self {
      :unknown(subject, name) => "there's no {subject.noun} called '{name}'"
      :repeated(subject, name) => "the {subject.noun} '{name}' has been entered already"
      :nobody_bears(subject, name) => "no party has a share of the {subject.noun} '{name}'"
      :no_price(service) => "'{service}' has no tariff, so it needs a price"
      :too_large => "an amount or a total is too large to count in cents"
    }
  }
}
