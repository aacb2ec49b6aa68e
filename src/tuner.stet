// Runs all the regions at once.
import client
import io
import tasks
import ./config { Config }
import ./folder { Folder }
import ./permits { Quotas }
import ./region { Region }
import ./sampler { Sampler, log }

pub data AlreadyRunning {}

AlreadyRunning is Shown {
  fn text(self) -> LogLine { "another tuner is using this folder" }
}

// Runs until the task is canceled, or until every region has had `rounds` more rounds.
pub fn run(setup: Config, files: Folder, rounds: Int?) {
  files.create()
  _lock = io.lock(files.lock_file(), 0s) catch io.Error { reason: :busy, .. } {
    fail AlreadyRunning {}
  }

  sampler = Sampler.new(setup, Quotas.open(files.quotas_file()))
  var regions = setup.regions.map(each => files.load_region(setup, each.name))

  // Each round's line in the log already says how its searches went.
  with Http = client.new_pool(quiet: true) {
    tasks.each(edit regions, (_, region) => keep_sampling(sampler, files, edit region, rounds))
  }
}

fn keep_sampling(sampler: Sampler, files: Folder, edit region: Region, rounds: Int?) {
  var played = 0
  while played != rounds {
    before = region.members.map(member => region.standing(member))
    if not sampler.sample(edit region) { return }
    played += 1
    files.save_region(region)

    round = region.history.last() else panic("a round has just been recorded")
    log(region, round.summary())
    for at, member in region.members {
      standing = region.standing(member)
      if standing != before[at] { log(region, "{member.name} is {standing.label}") }
    }
  }
}
