// patience run --config FILE --data FOLDER [--rounds N]
// patience report --config FILE --data FOLDER
// patience check --config FILE
//
// Decides which travel suppliers a search page should ask, and how long it should wait.
import cli
import cores
import io
import settings
import sockets
import tasks
import ./config { Config }
import ./folder { Folder }
import ./report
import ./supplier
import ./tuner

// Nothing is sent without a permit.
claim never uses network except [supplier.Connection.search]

// Files are only ever replaced whole. None is written in place, moved or removed.
claim never uses files except [files.read, io.save, io.update, io.make_folders, io.lock]

// Decides which travel suppliers a search page should ask, and how long it should wait.
data Options {
  command: Command,
  config: cli.File,  // the suppliers and the regions, in JSON
}

type Command =
  | run(Run)        // keep sampling the suppliers, and rewriting the table
  | report(Report)  // estimate the savings forfeited at each waiting time
  | check           // read the config, and say what's wrong with it

data Run {
  data: cli.File,   // the folder for the tuner's files
  rounds: Rounds?,  // stop after this many rounds in each region
}

data Report {
  data: cli.File,  // the folder that a run has filled
}

type Rounds = Int where it >= 0

Options is cli.Cli { command as "COMMAND", config as "--config FILE" }
Run is cli.Cli { data as "--data FOLDER" }
Report is cli.Cli { data as "--data FOLDER" }

fn load_config() -> Config {
  setup = settings.load(() => settings.read_json<Config>(cli.given<Options>().config.path()))
  for each in setup.suppliers { _ = supplier.connect(each) }  // This only checks the address.
  setup
}

fn run_tuner(setup: Config, options: Run) -> u8 {
  (exit_code, received) = sockets.until_signal([:int, :term, :hup], 5s, () => {
    tuner.run(setup, Folder { top: options.data.path() }, options.rounds) catch e {
      // A signal also makes file calls fail, which isn't worth reporting.
      if not tasks.is_canceled() { return io.report(1, "patience: {e}") }
    }

    u8(0)
  })

  if received is some(signal) { Signals.exit_with_signal(signal) }
  exit_code
}

// This needs no lock, since each file is replaced whole.
fn print_report(setup: Config, files: Folder) {
  files.check_exists()
  sections =
    cores.map(setup.regions, each => report.for_region(setup, files.load_region(setup, each.name)))
  io.write_stdout(sections.join("\n"))
}

fn main() -> u8 {
  options = cli.read<Options>("patience") catch e { return cli.report(e) }
  setup = load_config() catch e { return io.report(2, "patience: {e}") }
  match options.command {
    :run(run) => run_tuner(setup, run)
    :report(wanted) => {
      print_report(setup, Folder { top: wanted.data.path() }) catch e {
        return io.report(1, "patience: {e}")
      }

      0
    }
    :check => {
      Console.print("The config is valid.")
      0
    }
  }
}
