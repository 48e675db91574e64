// Reads a port call's journal, and prints its accounts. It exits with 1 for a mistake in the
// journal, with 2 for a wrong option or a file that can't be read, and with 3 if output was lost.

import cli
import io
import json
import portcall { is_same_name }
import system
import ./journal { Refused, Round }
import ./statement { statement }

// Prints the latest accounts of a port call.
data Options {
  file: cli.File?,  // the call's journal, in JSON (default: standard input)
  party: Text?,     // print only this party's accounts
  all: Bool,        // print the earlier accounts too
  as_json: Bool,    // print JSON in place of text
}

Options is cli.Cli { file as "FILE", party as "--party NAME", as_json as "--json" }

data UnknownParty { name: Text }

fn chosen(take rounds: List<Round>, options: Options) -> List<Round> {
  if not options.all { rounds.remove_range(0, rounds.size - 1) }
  name = options.party else return rounds
  for edit round in rounds {
    round.accounts.retain(account => is_same_name(account.party, name))
    if round.accounts.is_empty() { fail UnknownParty { name } }
  }

  rounds
}

fn text_of(rounds: [Round]) -> Text {
  rounds.flat_map(round => round.accounts.map(account => statement(round, account))).join("\n\n")
}

fn report(exit_code: u8, message: Str) -> u8 {
  io.report(exit_code, "portcall: {system.unquoted_line(message)}")
}

fn main() -> u8 {
  options = cli.read<Options>("portcall") catch e { return cli.report(e) }
  rounds = chosen(
    journal.replay(io.reader_or_stdin(options.file?.path()).read_all()),
    options,
  ) catch e {
    return match e {
      io.Error(error) => report(2, "{error}")
      json.Error(error) => report(1, "{error}")
      Refused(refused) => report(1, "{refused.place}: {refused.problem}")
      UnknownParty(party) => report(2, "there's no party called '{party.name}'")
    }
  }

  output = if options.as_json { json.pretty(json.encode(rounds)) + "\n" } else { text_of(rounds) }
  io.with_stdout(add => add(output)) catch e { return report(3, "the output is incomplete: {e}") }
  0
}
