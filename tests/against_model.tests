// Runs drawn calls through the library and through the model. A rule's own file has the drawn tests
// that need no model.

import portcall { PortCall }
import ./drawn/driver { perform, terms_of }
import ./drawn/inputs { Job, World }
import ./drawn/model { Model }
import ./drawn/moves { Moves, sent_for }

test "every account agrees with the model after every action" (
  world: World,
  first: [Job; 3],
  later: Moves,
) {
  var call = PortCall.new(terms_of(world)), model = Model { world }
  for (sent, spelling) in sent_for(world, first, later) {
    var is_accepted = true
    perform(edit call, sent, spelling) catch _ { is_accepted = false }
    expect is_accepted == model.apply(sent)

    accounts = call.draft()
    expect accounts.size == 3
    for party, account in accounts { model.check(party, account) }
  }
}
