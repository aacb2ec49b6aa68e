// Runs all the regions at once. Each has a task that samples it and decides its row, and one more
// task collects the rows and rewrites the table.
//
// These tasks share the thread that times the answers, and any work on it makes them look late. So
// whatever reads an answer or goes through a region's rounds, as a supplier's standing may, is done
// in `cores.compute`.
import client
import cores
import io
import queue
import tasks
import ./config { Config }
import ./folder { Folder }
import ./page_table { Table, Update }
import ./permits { Quotas }
import ./region { Region }
import ./sampler { Sampler, log }
import ./waitlist { Waiting, Waitlist }

pub data AlreadyRunning {}

AlreadyRunning is Shown {
  fn text(self) -> LogLine { "another tuner is using this folder" }
}

shared port Updates = queue.Queue<Update> { handle }

fn updates(take request: queue.Request<Update>) -> queue.Response<Update> {
  Updates.handle(request)
}

// Runs until the task is canceled, or until every region has had `rounds` more rounds.
pub fn run(setup: Config, files: Folder, rounds: Int?) {
  files.create()
  _lock = io.lock(files.lock_file(), 0s) catch io.Error { reason: :busy, .. } {
    fail AlreadyRunning {}
  }

  quotas = Quotas.open(files.quotas_file())
  turns = quotas.load_turns()
  sampler = Sampler.new(setup, quotas)
  var regions = setup.regions.map(each => files.load_region(setup, each.name))
  for edit region in regions {
    if turns.get(region.name) is some(used) { region.catch_up(used) }
  }

  // The config may have changed, and the next round may be hours away.
  rows = cores.map(regions, region => (region.name, page_table.row_for(setup, region)))
  current = Table { regions: Map.of_pairs(rows) }
  files.save_table(current)
  if rounds == 0 { return }

  // The pool is quiet because each round's line in the log already says how its searches went.
  with Http = client.new_pool(quiet: true),
      Updates = queue.Queue<Update>.new(regions.size),
      Waiting = Waitlist.new() {
    _ = tasks.all(
      () => {
        sampler.each_region(
          edit regions,
          region => keep_sampling(sampler, files, edit region, rounds),
        )
        queue.close(updates)
      },
      () => keep_publishing(files, current),
    )
  }
}

fn keep_sampling(sampler: Sampler, files: Folder, edit region: Region, rounds: Int?) {
  var played = 0
  var before = cores.compute(() => region.standings()) else return
  while played != rounds {
    if not sampler.sample(edit region) { return }
    played += 1
    if not files.save_region(region) { return }

    round = region.history.last() else panic("a round has just been recorded")
    log(region, round.summary())
    standings = cores.compute(() => region.standings()) else return
    for at, member in region.members {
      if standings[at] != before[at] { log(region, "{member.name} is {standings[at].label}") }
    }

    before = standings
    if not send_row(sampler.setup, region) { return }
  }
}

// Returns false if the tuner is stopping.
fn send_row(setup: Config, region: Region) -> Bool {
  claim before queue.put<Update>(_, update) {
    update.region == region.name and update.row == page_table.row_for(setup, region)
  }

  claim if result { queue.put<Update> returned true }

  row = cores.compute(() => page_table.row_for(setup, region)) else return false
  queue.put(updates, Update { region: region.name, row })
}

fn keep_publishing(files: Folder, first: Table) {
  var current = copy first
  while queue.pop_many(updates, current.regions.size) is :ok(batch) {
    current.apply(batch)
    files.save_table(current)
  }
}
