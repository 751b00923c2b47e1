// The Misprinted Parrot. This is the only module that reads or prints.
import cli
import io
import terminal
import ./inks { Ink, Inks }
import ./jobs { Level }
import ./session { Session, UnfairJob }
import ./view { Coloring }

// The session's claims say when it may use a job's secrets, and nothing else may use them at all.
claim never uses jobs.Job.remedy except [Session.answer]
claim never uses jobs.Job.proof_with except [Session.answer, Session.opening]

// Fresh job numbers are short, so that they're easy to pass on. Any u64 can be asked for.
const fresh_jobs = 1_000_000

// Line up four slipped color plates to print a parrot.
data Options {
  level: Level = :journeyman,  // how badly the plates have slipped
  job: u64?,                   // the number of a job to play, in place of a random one
  steady: List<Ink>,           // a plate that starts lined up, three at most
  plain: Bool,                 // print letters with no color
} where not Ink.all.all(plate => steady.has(plate)), "--steady has to leave a plate to line up"

Options is cli.Cli {
  level as "-l --level", job as "-j --job NUMBER", steady as "--steady PLATE"
}

fn choose_coloring(options: Options) -> Coloring {
  has_colors = terminal.palette(:output) is :ansi256 | :true_color
  if has_colors and not options.plain { :colored } else { :plain }
}

// The player didn't ask for any one job, so one that would be refused is passed over.
fn fresh_number(level: Level, steady: Inks) -> u64 {
  require steady.list().size < Ink.all.size
  claim jobs.generate(result, level).steadied(steady) is not none

  loop {
    number = u64(Random.below(fresh_jobs))
    if jobs.generate(number, level).steadied(steady) is not none { return number }
  }
}

type LostOutput { cause: io.Error }

// Console.print wouldn't report a failure, and the game would go on unseen.
fn say(text: Str) {
  claim if succeeds {
    io.write_stdout("{text}\n") returned _ and io.write_stdout never failed
  }

  io.write_stdout("{text}\n") catch cause { fail LostOutput { cause } }
}

fn play(options: Options) {
  // There's one game, and it's the one that was asked for.
  claim Session.new.calls.size == 1
  claim before Session.new(number, level, _, steady) {
    level == options.level
      and (options.job is none or options.job == number)
      and every plate: Ink { steady.has(plate) == options.steady.has(plate) }
  }

  // Only a job that's asked for by its number is ever refused.
  claim if options.job is none { never fails UnfairJob }

  // The line that's answered is the one just read, and nothing is read after the last reply.
  claim before Session.answer(_, typed) {
    last io.Reader.read_line returned some(line) and typed == line.utf8_lossy()
  }

  claim before io.Reader.read_line(_, _) {
    Session.answer.calls.size == io.Reader.read_line.calls.size
      and every Session.answer(_, _) returned reply { not reply.is_last }
  }

  // Every reply is printed, and the game goes on until its last reply or the end of the input.
  claim after Session.answer(_, _) returned reply {
    if reply.text is some(text) { say(text) called }
  }

  claim if succeeds {
    io.Reader.read_line returned none or (last Session.answer returned reply and reply.is_last)
  }

  // Once some output is lost, no more lines are taken and the game doesn't end as if all were well.
  claim never uses Console except [io.write_stdout]
  claim never uses Stdout except [io.write_stdout]
  claim before io.Reader.read_line(_, _) { io.write_stdout never failed }
  claim if succeeds { io.write_stdout never failed }

  steady = Inks.of(options.steady)
  number = options.job else fresh_number(options.level, steady)
  var session = Session(number, options.level, choose_coloring(options), steady), input = io.stdin()
  say(session.opening())

  while input.read_line() is some(line) {
    reply = session.answer(line.utf8_lossy())
    if reply.text is some(text) { say(text) }
    if reply.is_last { return }
  }

  say(session.farewell())
}

fn main() -> u8 {
  options = cli.read<Options>("parrot") catch e { return cli.report(e) }
  play(options) catch e {
    return match e {
      io.Error(unread) => io.report(2, "parrot: {unread}")
      UnfairJob(unfair) => io.report(
        2,
        "parrot: --steady would hide another plate's slip in job {unfair.number}. Try another job.",
      )

      // These are the runtime's own codes for a closed pipe and for other lost output.
      LostOutput(lost) if lost.cause.reason is :closed => 141
      LostOutput(lost) => io.report(101, "parrot: {lost.cause}")
    }
  }

  0
}
