// Carries out one caller's commands, and keeps their replies in order.
//
// A command usually waits its turn, which comes once there's room to send its reply. That can take
// long, so those that settle a piece go ahead, and only their replies wait. `route` says which.
import shared_state { Tx }
import ./catalog { Catalog }
import ./library { Library, Shared }
import ./outgoing { Outgoing }
import ./party { CallerId }
import ./protocol { Action, Command, Notice, Refusal }
import ./sender { Sender }
import ./turns { Turns }

// Enough to share the cost of a change, and few enough not to hold up other tasks for long.
const max_batch_size = 256

// How long a connection may spend on waiting commands before it reads and writes again.
const time_for_turns = 5ms

// A command about a file, with the line that it came in.
data Received { line: List<u8>, name: Text, action: Action }

pub type Commands {
  caller: CallerId,
  pub readonly turns: Turns,
  // One change deals with all of these, since each change copies the list of slots.
  batch: List<Received> = [],
  turns_end: MonotonicTime = MonotonicTime.distant_past(),
}

pub fn Commands.new(caller: CallerId, take catalog: Frozen<Catalog>) -> Commands {
  Commands { caller, turns: Turns(catalog) }
}

// ## Which commands go ahead

type Route = wait_for_turn | refuse_now(Refusal) | go_ahead

// Only a command about a file can go ahead, and never a LIST. One that's refused now costs no
// change, so that a flood of them doesn't put off a check for a stall.
fn Commands.route(self, name: Str, action: Action, state: Library) -> Route {
  // Otherwise, a command that's waiting might change the answer.
  is_first_for_file = not @turns.has_command_about(name)
  match action {
    :acknowledge(number) => match state.ack_refusal(@caller, name, number) {
      none => :go_ahead
      some(reason) if is_first_for_file => :refuse_now(reason)
      some(_) => :wait_for_turn
    }
    :cancel if is_first_for_file and state.has_request_for(@caller, name) => :go_ahead
    :get(_) if is_first_for_file and state.has_request_for(@caller, name) =>
      :refuse_now(:already_requested)
    :cancel | :get(_) => :wait_for_turn
  }
}

// An acknowledgment waits until its piece has begun to be sent, ahead of its turn or in it.
// Otherwise a caller who read nothing could free slot after slot, and have the connection hold any
// number of pieces.
fn is_ready(name: Str, action: Action, outgoing: Outgoing) -> Bool {
  not (action is :acknowledge(number) and outgoing.has_piece(name, number))
}

// ## On arrival

// `command` is what the line says. Acknowledgments that follow one another gather in the batch, so
// call `finish_batch` after the last line that has arrived.
pub fn Commands.receive(edit self, line: [u8], command: Command, edit sender: Sender) {
  is_ack = command is :about_file(_, :acknowledge(_))
  if not is_ack { @finish_batch(edit sender) }
  @place(line, command)
  if @batch.is_empty() {
    @take_turns(edit sender)
  } else if not is_ack or @batch.size == max_batch_size {
    @finish_batch(edit sender)
  }
}

// Adds the command to the batch, or else adds it or its refusal to the turns.
fn Commands.place(edit self, line: [u8], command: Command) {
  :about_file(name, action) = command else return @turns.add_command(line, command)

  // Its route can't be known until those in the batch have been carried out.
  if not @batch.is_empty() { return @batch.push(Received { line, name, action }) }
  match shared_state.read(Shared, state => @route(name, action, state)) {
    :wait_for_turn => @turns.add_command(line, command)
    :refuse_now(reason) => @turns.add_reply(Notice.refused(name, reason).line())
    :go_ahead => @batch.push(Received { line, name, action })
  }
}

type Outcome = waiting | answered(List<Notice>)

pub fn Commands.finish_batch(edit self, edit sender: Sender) {
  if @batch.is_empty() { return }
  sender.collect_notices()
  batch = replace(edit @batch, [])
  outcomes = library.change((state, tx, now) => {
    var all = List<Outcome>()
    for each in batch {
      all.push(@try_ahead(each, edit state, edit tx, sender.outgoing, now))
    }

    all
  })

  for i, outcome in outcomes {
    match outcome {
      :waiting => @turns.add_command(batch[i].line, :about_file(batch[i].name, batch[i].action))
      :answered(notices) => for notice in notices {
        sender.take_back_pieces(notice)
        @turns.add_reply(notice.line())
      }
    }
  }

  @take_turns(edit sender)
}

// An acknowledgment succeeds just if `route` would let it go ahead, so only one that's refused has
// to be looked up again. That saves a few percent of a busy server's time.
fn Commands.try_ahead(
  self,
  received: Received,
  edit state: Library,
  edit tx: Tx,
  outgoing: Outgoing,
  now: MonotonicTime,
) -> Outcome {
  Received { name, action, .. } = received
  if not is_ready(name, action, outgoing) { return :waiting }
  notices: List<Notice> = carry_out(edit state, edit tx, @caller, name, action, now) catch reason {
    if @route(name, action, state) is :wait_for_turn { return :waiting }
    [:refused(name, reason)]
  }

  :answered(notices)
}

// Every command reaches the library through here. Returns what the caller is to be told.
fn carry_out(
  edit state: Library,
  edit tx: Tx,
  caller: CallerId,
  name: Str,
  action: Action,
  now: MonotonicTime,
) -> List<Notice> {
  match action {
    :get(choice) => state.get(edit tx, caller, name, choice, now)
    :acknowledge(number) => state.acknowledge(edit tx, caller, name, number, now)
    :cancel => state.cancel(edit tx, caller, name, now)
  }

  state.take_notices(caller)
}

// ## In turn

pub fn Commands.renew_time_for_turns(edit self) { @turns_end = Clock.monotonic() + time_for_turns }

// Deals with the commands and replies that are waiting, for as long as there's room and time.
pub fn Commands.take_turns(edit self, edit sender: Sender) {
  while not @turns.is_empty()
      and sender.outgoing.has_room_for_reply()
      and Clock.monotonic() < @turns_end {
    sender.collect_notices()
    turn = @turns.take_next(
      command => command is not :about_file(name, action) or is_ready(name, action, sender.outgoing)
    )
    match take turn else return {
      :reply(line) => sender.outgoing.add_line(line)
      :command(:list) => sender.outgoing.add_listing()
      :command(:about_file(name, action)) => sender.queue(@carry_out_alone(name, action))
    }
  }
}

fn Commands.carry_out_alone(self, name: Str, action: Action) -> List<Notice> {
  library.change(
    (state, tx, now) => carry_out(edit state, edit tx, @caller, name, action, now)
  ) catch reason {
    [:refused(name, reason)]
  }
}
