import json
import system { FakeDisk }
import ./page_table { Row }
import ./rounds { Millis }

with Fs, Disk, FileInfo, FileControl = FakeDisk.new()

fn waiting(wait_ms: Millis) -> Row {
  Row { ask: ["a"], wait_ms, benched: [], is_tuned: true, sampled_at: none }
}

test "when regions send rows at the same time, the file ends up with each one's latest" {
  files = Folder { top: "d" }
  files.create()
  names: List<Text> = ["eu", "us", "asia", "idle"]
  first = Table { regions: Map.of(names, name => (name, waiting(9))) }
  simulate(only: [], () => {
    with Updates = queue.Queue<Update>.new(names.size) {
      _ = tasks.all(
        () => {
          _ = tasks.map_index(3, at => {
            for round in 1..=3 {
              expect queue.put(updates, Update {
                region: names[at],
                row: waiting(100 * round + at),
              })
            }
          })

          queue.close(updates)
        },
        () => keep_publishing(files, first),
      )
    }
  })

  saved = json.decode<Table>(io.read("d/table.json"))
  expect saved.regions.map((name, row) => "{name} {row.wait_ms}")
    == ["eu 300", "us 301", "asia 302", "idle 9"]
}
