// The tests that run the real main are in stories/, and those of the config are in config.tests.
import server/scenarios

with scenarios

// Runs the story on a simulated machine that has these files, and the tuner installed. It begins on
// 2027-03-01 at 09:00 UTC.
pub fn with_files(files: [(Str, [u8])], story: fn()) {
  scenarios.run(main, autostart: false, files: files, story)
}
