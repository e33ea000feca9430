import ./catalog { ListedFile, Listing }

fn new_turns() -> Turns {
  files: List<ListedFile> = [ListedFile { name: "a", size: 0, first_copy: [] }]
  Turns(Frozen.of(Catalog(Listing { piece_size: 1, files })))
}

fn command_in(line: Str) -> Command { protocol.parse_command(line) else panic("not a command") }

type Step = list | get | get_typo | reply | take_next

test "turns come out in order, and a file is known for as long as a command names it" (
  steps: List<Step>,
) {
  var turns = new_turns(), model = Deque<Turn>()
  for step in steps {
    match step {
      :list | :get | :get_typo => {
        line = if step is :list { "LIST" } else if step is :get { "GET a 1-" } else { "GET typo" }
        turns.add_command(line, command_in(line))
        model.push_back(:command(command_in(line)))
      }
      :reply => {
        turns.add_reply("DONE a")
        model.push_back(:reply("DONE a"))
      }
      :take_next => expect turns.take_next(_ => true) == model.pop_front()
    }

    expect turns.is_empty() == model.is_empty()
    expect turns.has_command_about("a") == model.has(:command(command_in("GET a 1-")))
  }
}

test "a command that isn't ready keeps its place" {
  var turns = new_turns()
  turns.add_command("ACK a 0", command_in("ACK a 0"))
  turns.add_reply("DONE a")
  expect turns.take_next(_ => false) is none
  expect turns.take_next(_ => true) == :command(command_in("ACK a 0"))
  expect turns.take_next(_ => false) == :reply("DONE a")
}

test "it's full at 4 MiB, until a turn is taken" {
  var turns = new_turns()
  for _ in 0..8192 {
    expect turns.room() > 0
    turns.add_reply("x".repeat(510))
  }

  expect turns.room() == 0
  _ = turns.take_next(_ => true)
  expect turns.room() > 0
}
