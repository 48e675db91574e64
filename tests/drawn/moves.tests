// Turns drawn moves into entries. The model only helps to choose ones that follow from earlier
// ones.

import ./inputs {
  Action, Cents, Entries, Entry, Few, Invoice, Job, Sent, Slip, Spelling, Vendor, Who, World,
}
import ./model { Model, Transfer }

// Besides any action, a step can bill every service that may have a bill, adjust one that has had
// one, credit it in full, reverse an earlier transfer, enter its reference for some party,
// withdraw an earlier consent, or send an earlier action again. Few generated actions would do
// those by chance.
pub type Move =
  | act(Action)
  | bill_the_rest(Vendor, Cents)
  | adjust(Vendor, Cents, is_credit: Bool)
  | cancel
  | reverse_earlier(back: Few)
  | reassign(back: Few, Who)
  | withdraw_earlier(back: Few)
  | again(back: Few)

pub type Moves = List<(Move, Spelling)> where it.size <= 40

// What's sent for these jobs and moves, and how it's spelled.
pub fn sent_for(world: World, jobs: [Job], moves: Moves) -> List<(Sent, Spelling)> {
  var model = Model { world }, history = List<Sent>(), spelled = List<(Sent, Spelling)>()
  for (move, spelling) in jobs.map(job => (Move.act(:enter(job)), Spelling.plain)) + moves {
    sent = model.next(move, history) else continue
    history.push(sent)
    _ = model.apply(sent)
    spelled.push((sent, spelling))
  }

  spelled
}

// What a move sends, or none if there's nothing for it to do.
fn Model.next(self, move: Move, history: [Sent]) -> Sent? {
  unused = 100 + history.size
  match move {
    :act(action) => action.sent(unused)
    :again(back) => try history.get(history.size - 1 - back)
    :reverse_earlier(back) => {
      earlier = try @recent_transfer(back)
      :reverse(earlier.who, earlier.reference)
    }
    :reassign(back, who) => {
      earlier = try @recent_transfer(back)
      :pay(Slip { who, cents: try Cents.of(earlier.cents.abs() - 1) }, earlier.reference)
    }
    :withdraw_earlier(back) => {
      earlier = try @consents.last_items(back + 1).first()
      :withdraw(earlier.who, earlier.reference)
    }
    :bill_the_rest(vendor, cents) => {
      unbilled = @jobs.filter(job => (@billed(job.id) else 0) == 0).first_items(3)
      entries = try Entries.of(unbilled.map(job => Entry { id: job.id, cents, is_credit: false }))
      :bill(Invoice { vendor, entries, is_note: false }, unused)
    }
    :adjust(vendor, cents, is_credit) => {
      job = try @jobs.last_where(job => @billed(job.id) is not none)
      entries: Entries = [Entry { id: job.id, cents, is_credit }]
      :bill(Invoice { vendor, entries, is_note: true }, unused)
    }
    :cancel => {
      job = try @jobs.last_where(job => @billed(job.id) is not none)
      cents = try Cents.of(try @billed(job.id))
      entries: Entries = [Entry { id: job.id, cents, is_credit: true }]
      :bill(Invoice { vendor: try @vendor_of(job.id), entries, is_note: true }, unused)
    }
  }
}

// The transfer that's this far from the last, or else the first.
fn Model.recent_transfer(self, back: Few) -> Transfer? { @transfers.last_items(back + 1).first() }
