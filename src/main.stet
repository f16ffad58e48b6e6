// The Stones Are Drawing Something. README.md says how to use it.
import cli
import io
import terminal
import ./drawing { Draft, Drawing }
import ./message { Message }
import ./projector { Pace, Projector }
import ./show { Booking, Show }
import ./stage { Stage, least_height, least_width }
import ./subject { Subject }
import ./surface
import ./ticket { Ticket }
import ./usher { Usher }

const program = "stones"

// The size of a frame that isn't going to a terminal.
const printed_size = (102, 33)

type ColorChoice = auto | always | off

// A suspiciously bad curling match. Keep an eye on the puddles.
data Options {
  seed: u32?,  // which match to play (1 by default)
  message: Text?,  // have the stones draw this, in up to 36 characters
  drawing: cli.File?,  // have the stones draw the picture that this file describes
  make_ticket: Bool,  // print a ticket that hides the message or drawing, to send to a friend
  ticket: Text?,  // play the match on a friend's ticket
  wax: Bool,  // go straight to the replay, with the wax showing
  no_questions: Bool,  // don't stop for a guess, or ask what to watch next
  speed: Pace = 1,  // play N times as fast
  color: ColorChoice = :auto,  // whether to use color
}
  where ticket is none or not wax,
    "a ticket's replay is offered after the match, so leave out --wax",
    ticket is none or (seed is none and message is none), "a ticket has its own seed and message",
    drawing is none or (message is none and ticket is none),
    "a drawing can't come with a message or a ticket",
    not make_ticket or message is not none or drawing is not none,
    "--make-ticket needs a --message or a --drawing"

Options is cli.Cli {
  seed as "-s --seed N",
  message as "-m --message TEXT",
  drawing as "-d --drawing FILE",
  ticket as "-t --ticket CODE",
  wax as "-w --wax",
  speed as "--speed N",
  color as "--color"
}

fn set_up(options: Options) -> Projector {
  palette = terminal.palette(:output)
  has_color = match options.color {
    :auto => palette is not :plain | :no_color
    :always => true
    :off => false
  }

  (width, height) = room()
  fits = width >= least_width and height >= least_height
  if not fits {
    Log.line("stones: an animation needs 80 columns and 24 rows, so here are stills")
  }

  Projector {
    stage: Stage.within(max(width, least_width), max(height, least_height)),
    has_color,
    is_animated: fits and palette is not :plain,
    pace: options.speed,
  }
}

// A frame keeps out of a terminal's last column and row, so that nothing wraps or scrolls.
fn room() -> (Int, Int) {
  :ok(columns, rows) = Terminal.size(:output) else return printed_size
  (columns - 1, rows - 1)
}

// Someone at the keyboard can't answer a question that has gone into a file or a pager.
fn would_miss_questions() -> Bool {
  Terminal.is_terminal(:input) and not Terminal.is_terminal(:output)
}

type TornTicket {}

TornTicket is Shown {
  fn text(self) -> LogLine { "that ticket is torn. Was all of it copied?" }
}

// The match that the options ask for.
fn read_booking(options: Options) -> Booking {
  if options.ticket is some(code) {
    ticket = Ticket.read(code) else fail TornTicket {}
    return Booking { seed: ticket.seed, subject: ticket.subject, is_from_ticket: true }
  }

  seed = options.seed else 1
  Booking { seed, subject: read_subject(options, seed) }
}

fn read_subject(options: Options, seed: u32) -> Subject {
  if options.message is some(typed) { return :note(Message(typed)) }
  if options.drawing is some(file) { return :drawing(read_drawing(file)) }
  Subject.portrait_for(seed)
}

fn read_drawing(file: cli.File) -> Drawing {
  var draft = Draft()
  for piece in io.reader(file.path()) { draft.add(piece) }
  draft.finish()
}

fn refuse(reason: LogLine) -> u8 { io.report(2, "stones: {reason}") }

fn report_unreadable(reason: io.Error) -> u8 { io.report(1, "stones: {reason}") }

const too_much: LogLine = "that's too much to draw in ten ends. Try fewer or shorter lines"

fn print_ticket(booking: Booking) -> u8 {
  // Only a drawing can be too much. The stones play the same match on every stage, so any will do.
  any_stage = Stage.within(least_width, least_height)
  if booking.subject is :drawing(_) and Show.of(booking, any_stage) is none {
    return refuse(too_much)
  }

  Console.print(Ticket { seed: booking.seed, subject: booking.subject }.code())
  0
}

fn watch(booking: Booking, options: Options) -> u8 {
  input = if options.no_questions or would_miss_questions() { none } else { some(io.stdin()) }
  var usher = Usher { projector: set_up(options), input }
  first = Show.of(booking, usher.projector.stage) else return refuse(too_much)
  usher.host(first, options.wax) catch e { return report_unreadable(e) }
  0
}

fn main() -> u8 {
  // Whatever the options, someone with a ticket sees a whole match before any wax on dry ice.
  claim before surface.draw_mark { Ticket.read never called or Usher.play_match returned _ }

  // A refusal comes before any frame or ticket, and never partway through.
  claim if result == 2 { Usher.host never called and Ticket.code never called }

  // A drawing only goes on a ticket once the stones have finished it, at that ticket's seed and
  // with no second try.
  claim before Ticket.code(sent) {
    sent.subject is :note(_)
      or any Show.of(tried, _) returned some(_) {
        tried == Booking { seed: sent.seed, subject: sent.subject, is_from_ticket: false }
      }
  }

  options = cli.read<Options>(program) catch e { return cli.report(e) }
  booking = read_booking(options) catch e {
    return match e {
      io.Error(unreadable) => report_unreadable(unreadable)
      else => refuse("{e}")
    }
  }

  if options.make_ticket { print_ticket(booking) } else { watch(booking, options) }
}
