// Saves tonight's CSV and summary in a new folder of the archive, and marks it once it's mailed.
import file_details
import io
import ./archive_names { csv_path, folder_path, mark_path, summary_path, timestamp }
import ./report { Report }

pub port Archive {
  // `stored` means that both files would survive a power cut. It holds their folder's name.
  store(report: Report) keeps within forever -> stored(Text) | failed(Text)

  // Records that the relay took the report in this folder for every engineer.
  mark_mailed(name: Str) keeps within forever -> marked | failed(Text)
}

pub data ArchiveFolder { path: Path }

pub ArchiveFolder is Archive {
  fn store(self, report: Report) -> Archive.store {
    // It only says `stored` once this report has been saved in this archive.
    claim before save(folder, kept) { identical(folder, @path) and kept == report }
    claim if result is :stored(name) { save returned name }

    :stored(save(@path, report) catch e { return :failed(e.unquoted()) })
  }

  fn mark_mailed(self, name: Str) -> Archive.mark_mailed {
    claim before save_mark(folder, marked) { identical(folder, @path) and marked == name }

    save_mark(@path, name) catch e { return :failed(e.unquoted()) }
    :marked
  }
}

// Making a folder fails if its name is taken, so two runs in one second can't get the same one.
fn make_run_folder(archive: Path, at: Moment) -> Text {
  var name = timestamp(at), attempt = 1
  loop {
    file_details.make_folder("{archive}/{name}", 0o777) catch io.Error { reason: :exists, .. } {
      attempt += 1
      name = "{timestamp(at)}-{attempt}"
      continue
    }

    return name
  }
}

spec fn was_made(folder: Path) -> Bool {
  any file_details.make_folder(made, _, is_durable) returned _ {
    identical(made, folder) and is_durable
  }
}

spec fn was_saved(file: Path, contents: Str) -> Bool {
  any io.save_new(path, saved, _) returned _ { identical(path, file) and saved == contents.bytes }
}

// Returns the name of the report's folder.
fn save(archive: Path, report: Report) -> Text {
  // The folder is a new one, and holds both files in full.
  claim if succeeds {
    was_made(folder_path(archive, result))
      and was_saved(csv_path(archive, result), report.csv)
      and was_saved(summary_path(archive, result), report.summary)
  }

  // It writes no other file, so it can't mark a report as mailed.
  claim before io.save_new(path, _, _) {
    any make_run_folder(_, _) returned name {
      identical(path, csv_path(archive, name)) or identical(path, summary_path(archive, name))
    }
  }

  // Only a call that can't replace a file is used to write one.
  claim never uses files except [io.make_folders, file_details.make_folder, io.save_new]

  io.make_folders(archive)
  name = make_run_folder(archive, report.at)
  io.save_new("{archive}/{name}/comparison.csv", report.csv)
  io.save_new("{archive}/{name}/summary.txt", report.summary)
  name
}

fn save_mark(archive: Path, name: Str) {
  claim if succeeds { was_saved(mark_path(archive, name), "") }
  claim before io.save_new(path, _, _) { identical(path, mark_path(archive, name)) }
  claim never uses files except [io.save_new]

  io.save_new("{archive}/{name}/mailed", "")
}
