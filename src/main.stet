// printq: a worker that shares printers among members.
import cli
import error
import io
import net
import settings
import system
import unix { Process }
import ./books { JobNumber }
import ./client
import ./journal
import ./orders { Credits, Name, RequestKey }
import ./protocol
import ./site { Site }
import ./spooler { Spooler }
import ./worker

// The spooler's claims cover every change to the books, apart from replaying the journal.
claim never uses books.Books.apply except [Spooler.enter, journal.open]
claim never uses Spooler.enter except [Spooler.new, Spooler.receive]

// Shares printers among members, and charges them for each sheet that comes out.
data Options {
  dir: cli.File,  // the worker's folder
  command: Command,
}

type Command =
  | serve(Serve)  // run the worker
  | credit(member: Name, credits: Credits, KeyOption)  // add to a member's credits
  | print(protocol.Print)  // queue a job, and reserve its cost
  | quote(protocol.JobOptions)  // say what a job would cost
  | status(member: Name)  // show a member's credits and jobs
  | wait(member: Name, job: JobNumber)  // wait for a job to end, and show its trays and cost
  | cancel(member: Name, job: JobNumber)  // stop a job, and return its unused credits
  | pause(member: Name, job: JobNumber)  // pause a job, once any half-printed copy is finished
  | resume(member: Name, job: JobNumber)  // let a paused job go on

data KeyOption {
  key: RequestKey?,  // makes the command safe to repeat
}

data Serve {
  config: cli.File,  // the printers and the prices, as JSON
}

Options is cli.Cli { dir as "-d --dir FOLDER", command as "COMMAND" }

fn serve(folder: Path, config: Path) {
  site = settings.json_file<Site>(config)
  io.make_private_folders(folder)
  (log, restored) = journal.open(folder)
  listener = net.listen_at("{folder}/socket")
  max_files = max_open_files()
  Log.line("ready")
  worker.run(Spooler.new(site, restored, max_files), log, listener, max_files)
}

// The soft limit is the one in force, and was raised to the hard one as the program started.
fn max_open_files() -> Size {
  match Process.resource_limit(:files) {
    :ok(soft, _) => min(soft, system.no_limit)
    :failed(reason) => fail error.other("can't read the limit on open files: {reason}")
  }
}

fn ask(folder: Path, request: protocol.Incoming) -> u8 {
  answer = client.ask(folder, request) catch failure {
    return match failure {
      :refused(message) => io.report(1, "printq: {system.unquoted_line(message)}")
      :unreachable(reason) =>
        io.report(2, "printq: can't reach the worker: {system.unquoted_line(reason)}")
      :unanswered => io.report(3, "printq: the worker didn't answer, but may have done it")
    }
  }

  Console.print(answer.trim_suffix("\n"))
  0
}

fn main() -> u8 {
  options = cli.read<Options>("printq", reject_repeats: true) catch e { return cli.report(e) }
  folder = options.dir.path()
  request: protocol.Incoming = match options.command {
    :serve(serving) => {
      serve(folder, serving.config.path()) catch e { return io.report(2, "printq: {e}") }
      return 0
    }
    :credit(member, credits, more) => :credit(protocol.Credit { member, credits, key: more.key })
    :print(print) => {
      // An argument's stray bytes come escaped, in a form that no printer would know.
      typed = system.raw_name_bytes(print.document)
      document =
        typed.utf8() else return cli.report(cli.invalid("printq", "DOCUMENT: must be UTF-8"))
      :print(protocol.Print { ..print, document })
    }
    :quote(job_options) => :quote(job_options)
    :status(member) => :status(protocol.Status { member })
    :wait(member, job) => :wait(protocol.OwnJob { member, job })
    :cancel(member, job) => :cancel(protocol.OwnJob { member, job })
    :pause(member, job) => :pause(protocol.OwnJob { member, job })
    :resume(member, job) => :resume(protocol.OwnJob { member, job })
  }

  ask(folder, request)
}
