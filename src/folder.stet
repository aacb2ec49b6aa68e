// The folder that the tuner keeps its files in.
import cores
import io
import json
import ./config { Config }
import ./page_table { Table }
import ./region { Region }
import ./storage

pub data Folder { top: Path }

pub fn Folder.create(self) { io.make_folders("{@top}/regions") }

// Fails unless a tuner has run here, so that a mistyped path isn't taken for a lack of rounds.
pub fn Folder.check_exists(self) { _ = io.list_names("{@top}/regions") }

pub fn Folder.lock_file(self) -> Path { "{@top}/lock" }

pub fn Folder.quotas_file(self) -> Path { "{@top}/quotas.json" }

fn Folder.region_file(self, name: Str) -> Path { "{@top}/regions/{name}.json" }

// A region that has no file yet has had no rounds.
pub fn Folder.load_region(self, setup: Config, name: Str) -> Region {
  claim if succeeds { result.name == name and result.has_distinct_members() }
  claim if succeeds { result.terms == setup.region(name).terms }

  var region = storage.load<Region>(@region_file(name)) else return Region.new(setup, name)
  region.recall_health()
  region.adapt(setup, name)
  region
}

// The file can be large, so it's made and written on other threads. Returns false, and may not have
// saved it, if the task is canceled.
pub fn Folder.save_region(self, region: Region) -> Bool {
  contents = cores.compute(() => Frozen.of(json.encode(region))) else return false
  cores.without_blocking(
    () => io.save(@region_file(region.name), contents)
  ) catch cores.Interrupted(_) {
    return false
  }

  true
}

// The file is replaced in one step, so the page reads the old table or the new one.
pub fn Folder.save_table(self, contents: Table) {
  claim never uses files except [io.save]
  claim before io.save(_, bytes, durable) { durable and json.means(bytes, contents) }
  claim if succeeds { io.save returned _ }

  io.save("{@top}/table.json", contents.to_json())
}
