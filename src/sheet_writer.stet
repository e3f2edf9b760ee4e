// Saves sheets in the folder of translations, without ever replacing anyone's work or plan.
import io
import system { FsError }
import ./marks { Obstacle, find_obstacle, marked }
import ./sheets { Sheet }

// Another meter may have been suspended as it wrote the same sheet, and keys wait meanwhile.
const time_to_wait_turn = 2s

pub type Outcome = written | in_the_way(Obstacle) | failed(FsError)

pub fn write(folder: Path, sheet: Sheet) -> Outcome {
  // It only says that the sheet was written once all of it has been saved.
  claim if result is :written {
    any save(_, saved) returned _ { saved == sheet }
  }

  claim never uses files except [files.read, save]

  save("{folder}/{sheet.file_name()}", sheet) catch e {
    return match e {
      Obstacle(obstacle) => :in_the_way(obstacle)
      io.Error(error) => :failed(error.reason)
    }
  }

  :written
}

// `io.update` asks again if someone saves the file while the new one is being written.
fn save(path: Path, sheet: Sheet) {
  claim if succeeds {
    any io.update(updated) returned _ { updated == path }
  }

  claim io.update.calls.size <= 1
  claim never uses files except [files.read, io.update]

  if io.stat_no_follow(path) is some(stat) and stat.kind is not :file {
    fail Obstacle.someones_work
  }

  io.update(path, wait: time_to_wait_turn, f: existing => {
    claim if succeeds { result == marked(sheet) }
    claim if succeeds and existing is some(contents) { find_obstacle(contents, sheet) is none }

    if existing is some(contents) and find_obstacle(contents, sheet) is some(obstacle) {
      fail obstacle
    }

    marked(sheet)
  })
}
