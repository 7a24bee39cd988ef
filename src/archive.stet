// Keeps every run's CSV and summary, in a folder of its own.
import file_details
import io
import time
import ./report { Report }

pub port Archive {
  // `stored` means that both files would survive a power cut. It holds their folder's name.
  store(report: Report) keeps within forever -> stored(Text) | failed(Text)
}

pub data ArchiveFolder { path: Path }

pub ArchiveFolder is Archive {
  fn store(self, report: Report) -> Archive.store {
    :stored(save(@path, report) catch e { return :failed(e.unquoted()) })
  }
}

// Returns a name such as 2027-01-07T030000Z, which sorts by time.
fn timestamp(at: Moment) -> Text {
  clock = time.time_of_day(at)
  "{time.date(at)}T{clock.hour.zero_pad(2)}{clock.minute.zero_pad(2)}{clock.second.zero_pad(2)}Z"
}

// Making a folder fails if its name is taken, so two runs in one second can't get the same one.
fn make_run_folder(archive: Path, at: Moment) -> Text {
  var name = timestamp(at), attempt = 1
  loop {
    file_details.make_folder("{archive}/{name}", 0o777) catch io.Error { reason: :exists, .. } {
      attempt += 1
      name = "{timestamp(at)}-{attempt}"
      continue
    }

    return name
  }
}

fn save(archive: Path, report: Report) -> Text {
  // Only a call that can't replace a file is used to write one.
  claim never uses files except [io.make_folders, file_details.make_folder, io.save_new]

  io.make_folders(archive)
  name = make_run_folder(archive, report.at)
  io.save_new("{archive}/{name}/comparison.csv", report.csv)
  io.save_new("{archive}/{name}/summary.txt", report.summary)
  name
}
