// printq: a worker that shares printers among members.
import cli
import io
import net
import settings
import ./journal
import ./site { Site }
import ./spooler { Spooler }
import ./worker

// Shares printers among members, and charges them for each sheet that comes out.
data Options {
  dir: cli.File,  // the worker's folder
  command: Command,
}

type Command =
  | serve(Serve)  // run the worker

data Serve {
  config: cli.File,  // the printers and the prices, as JSON
}

Options is cli.Cli { dir as "-d --dir FOLDER", command as "COMMAND" }

fn serve(folder: Path, config: Path) {
  site = settings.json_file<Site>(config)
  io.make_private_folders(folder)
  (log, books) = journal.open(folder)
  listener = net.listen_at("{folder}/socket")
  Log.line("ready")
  worker.run(Spooler.new(site, books), log, listener)
}

fn main() -> u8 {
  options = cli.read<Options>("printq") catch e { return cli.report(e) }
  match options.command {
    :serve(serving) => serve(options.dir.path(), serving.config.path()) catch e {
      return io.report(2, "printq: {e}")
    }
  }

  0
}
