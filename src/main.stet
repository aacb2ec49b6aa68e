// patience check --config FILE
//
// Decides which travel suppliers a search page should ask, and how long it should wait.
import cli
import io
import settings
import ./config { Config }

// Decides which travel suppliers a search page should ask, and how long it should wait.
data Options {
  command: Command,
  config: cli.File,  // the suppliers and the regions, in JSON
}

type Command =
  | check  // read the config, and say what's wrong with it

Options is cli.Cli { command as "COMMAND", config as "--config FILE" }

fn load_config() -> Config {
  settings.load(() => settings.read_json<Config>(cli.given<Options>().config.path()))
}

fn main() -> u8 {
  options = cli.read<Options>("patience") catch e { return cli.report(e) }
  setup = load_config() catch e { return io.report(2, "patience: {e}") }
  match options.command {
    :check => Console.print(
      "The config is valid, with {setup.regions.size.with_noun("region", "regions")}."
    )
  }

  0
}
