// The command line. README.md describes it.
import cli
import error
import io
import settings
import system
import ./arguments { NameArgument, PatternArguments, TopicArgument }
import ./client
import ./daemon
import ./delivery
import ./follower { Handling, Pace }
import ./link { Link, Lost, NotRunning }
import ./output { Output, ReaderGone }
import ./protocol { Refusal }
import ./shell { CommandLine, NoShell }
import ./state
import ./subscriptions { Limit, Owner, Policy, Subscription }
import ./teams
import ./worker { Job, Tries }

// Only a listener's own report can count as its acknowledgment.
claim never uses state.State.record except [delivery.save]

// A connected listener only lets go of a message by such a report, or as it begins to leave.
claim never uses teams.Team.release except [state.State.record, state.State.shed_outdated]

const default_max_storage = 1 << 30
const default_tries = 3
const default_retry_delay_ms = 1000

// A publish and subscribe bus for the scripts on this machine.
data Options { command: Command }

type Command =
  | serve(Serve)  // run the daemon
  | publish(topic: TopicArgument, message: Body?, Publish)  // publish a message
  | listen(patterns: PatternArguments, Listen)  // print the messages that match any of the patterns
  | status  // show the storage in use, and each listener's backlog
  | forget(name: NameArgument)  // end a named listener or a group, and drop its backlog
  // park a message that's waiting for a listener or a group, or all of them
  | park(name: NameArgument, number: MessageNumber?)
  | parked(name: NameArgument)  // print a listener's or a group's parked messages
  // queue a parked message again, or all of them
  | retry(name: NameArgument, number: MessageNumber?)
  | drop(name: NameArgument, number: MessageNumber)  // delete a parked message

type MessageNumber = Int where it >= 0

type Body = Text where not it.has('\n'), "has to be one line"

data Publish {
  lines: Bool,  // publish each line of standard input as a message
}

data Listen {
  name: NameArgument?,  // keep messages while away, and resume after the last one acknowledged
  group: NameArgument?,  // the same, but divide the messages with the group's other members
  slow: Policy = :keep,  // what happens if this listener falls behind
  limit: Limit?,  // with --slow disconnect, how many messages behind is too many (1000)
  adopt: Bool,  // take over a departed member's messages, even out of order
  count: Size?,  // exit after this many messages
  confirm: Bool,  // acknowledge each message only after reading a line of standard input
  exec: CommandLine?,  // run this by sh -c for each message, in place of printing it
  tries: Tries?,  // with --exec, how many times a message may fail before it's parked (3)
  retry_delay: RetryDelay?,  // with --exec, how many milliseconds to wait between tries (1000)
  prefetch: Prefetch?,  // how many messages to ask for at a time
  verbose: Bool,  // say on standard error when the subscription has begun
}
  where name is none or group is none, "give --name or --group, but not both",
    limit is none or slow is :disconnect, "--limit needs --slow disconnect",
    not adopt or group is not none, "--adopt needs --group",
    exec is none or not confirm, "give --exec or --confirm, but not both",
    tries is none or exec is not none, "--tries needs --exec",
    retry_delay is none or exec is not none, "--retry-delay needs --exec"

type Prefetch = Int where 1 <= it <= teams.max_held
type RetryDelay = Int where 0 <= it <= 3_600_000

data Serve {
  max_storage: ByteCount?,  // refuse messages once those that are stored take this much (1G)
}

// A size such as 64M.
data ByteCount { bytes: Size }

ByteCount is Shown {
  fn text(self) -> Text { "{@bytes}" }
}

ByteCount is FromText {
  misfit = "has to be a size, such as 64M"

  fn read(text: Str) -> ByteCount? {
    ByteCount { bytes: try Size.of(try settings.SizeBase.binary.parse_size(text)) }
  }
}

Options is cli.Cli { command as "COMMAND" }

Listen is cli.Cli {
  name as "--name NAME",
  group as "--group NAME",
  slow as "--slow POLICY",
  count as "-n --count N",
  exec as "--exec COMMAND",
  retry_delay as "--retry-delay MS",
  verbose as "-v --verbose"
}

Serve is cli.Cli { max_storage as "--max-storage SIZE" }

// The folder that holds the bus's socket and its messages.
fn bus_folder() -> Path {
  settings.path("BUS_DIR")
    else settings.path("XDG_STATE_HOME/bus")
    else settings.path("HOME/.local/state/bus")
    else fail settings.invalid("BUS_DIR", "it has to be set if HOME isn't")
}

fn main() -> u8 {
  system.private_file_modes()  // This keeps other users away from the stored messages.
  options = cli.read<Options>("bus") catch e { return cli.report(e) }
  folder = bus_folder()
  socket: Path = "{folder}/socket"
  run(options.command, folder, socket) catch e {
    return match e {
      Refusal(refusal) =>
        io.report(exit_code_for(refusal), "bus: {system.unquoted_line(refusal.explanation)}")
      NotRunning(failure) =>
        io.report(1, "bus: can't reach the daemon, which `bus serve` starts: {failure.cause}")
      Lost(_) => io.report(1, "bus: the connection to the daemon was lost")
      NoShell(failure) => io.report(1, "bus: can't start sh: {system.unquoted_line(failure.cause)}")
      ReaderGone(_) => 141
      io.Error(failure) => if failure.reason is :closed {
        141
      } else {
        io.report(1, "bus: {failure}")
      }
      cli.Error(mistake) => cli.report(mistake)
      error.Error(failure) => fail failure
    }
  }

  0
}

// The server library has the codes up to 4.
fn exit_code_for(refusal: Refusal) -> u8 {
  match refusal {
    :full => 5
    :too_slow => 6
    else => 1
  }
}

fn run(command: Command, folder: Path, socket: Path) {
  match command {
    :serve(serve) => daemon.run(folder, socket, serve.max_storage?.bytes else default_max_storage)
    :publish(topic, message, publish) => {
      if publish.lines and message is not none {
        fail cli.invalid("bus", "--lines takes its messages from standard input")
      }

      var link = Link.open(socket)
      if publish.lines {
        client.publish_lines(edit link, topic.unescape())
      } else {
        client.publish(edit link, topic.unescape(), system.raw_name_bytes(message else ""))
      }
    }
    :listen(patterns, listen) => {
      output = Output.open()
      var link = Link.open(socket)
      follower.subscribe(edit link, listen.subscription(patterns), listen.adopt)
      if listen.verbose { Log.line("bus: listening") }
      follower.follow(edit link, output, listen.pace(), listen.handling(folder))
    }
    :status => {
      var link = Link.open(socket)
      client.print_status(edit link)
    }
    :forget(name) => {
      var link = Link.open(socket)
      client.forget(edit link, name.unescape())
    }
    :park(name, number) => {
      var link = Link.open(socket)
      client.park(edit link, name.unescape(), number)
    }
    :parked(name) => {
      var link = Link.open(socket)
      client.print_parked(edit link, name.unescape())
    }
    :retry(name, number) => {
      var link = Link.open(socket)
      client.retry(edit link, name.unescape(), number)
    }
    :drop(name, number) => {
      var link = Link.open(socket)
      client.drop(edit link, name.unescape(), number)
    }
  }
}

fn Listen.subscription(self, patterns: PatternArguments) -> Subscription {
  owner: Owner = match (@name, @group) {
    (some(name), _) => :listener(name.unescape())
    (none, some(name)) => :group(name.unescape())
    (none, none) => :unnamed
  }

  Subscription {
    owner,
    patterns: patterns.map(pattern => pattern.unescape()),
    policy: @slow,
    limit: @limit else subscriptions.default_limit,
  }
}

fn Listen.pace(self) -> Pace {
  // A message that's fetched early can't go to another member, or be replaced by a newer one.
  takes_one_by_one = @group is not none or @slow is :latest or @confirm or @exec is not none
  prefetch = @prefetch else if takes_one_by_one { 1 } else { teams.max_held }
  Pace { count: @count, prefetch }
}

fn Listen.handling(self, folder: Path) -> Handling {
  command = @exec else return if @confirm { :print_and_confirm } else { :print }
  :run(Job {
    command,
    tries: @tries else default_tries,
    retry_delay: Duration.from_ms(@retry_delay else default_retry_delay_ms),
    can_park: @name is not none or @group is not none,
    folder,
  })
}
