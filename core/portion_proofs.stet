// Lemmas about portions.

part of portion

proof fn item_falls_as_agreed(plan: Plan, item: Int, portion: Portion) {
  require 0 <= item < plan.items.size
  require portion.is_for_item(plan.items[item]),
    portion.spares_the_unweighted(plan.items[item].weights)
  claim portion.falls_as_agreed(plan)

  planned = plan.items[item]
  agreement = plan.terms.agreement
  heading = planned.item.heading else planned.item.service
  prove every party, member in plan.members {
    if planned.weights[party] > 0 { has_weight(member.name, heading, agreement.headings) }
  } by {
    weight_is_agreed(agreement.headings, heading, agreement.party_names(), planned.weights, party)
  }
}

proof fn clause_falls_as_agreed(plan: Plan, at: Int, portion: Portion) {
  require 0 <= at < plan.causes.size
  require portion.cost.cause == plan.causes[at].name,
    portion.spares_the_unweighted(plan.causes[at].weights)
  claim portion.falls_as_agreed(plan)

  cause = plan.causes[at]
  agreement = plan.terms.agreement
  prove every party, member in plan.members {
    if cause.weights[party] > 0 { has_weight(member.name, cause.name, agreement.causes) }
  } by {
    weight_is_agreed(agreement.causes, cause.name, agreement.party_names(), cause.weights, party)
  }
}
