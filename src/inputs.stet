// Reads the tables and manifests that the command line names.
import cli
import io
import ./baselines { Baseline }
import ./manifests { Scan }
import ./tariffs { Tariff }

// The message begins with the file's name.
pub data BadInput { message: Text }

pub fn read_table(file: cli.File) -> Tariff {
  text = read_text(file)
  tariffs.parse(text) catch e { fail BadInput { message: "{file}: {e.problem}" } }
}

// The scans make one list, so that a parcel in two manifests is still billed once.
pub fn read_manifests(files: [cli.File]) -> List<Scan> {
  // No manifest is left out, nor any of its scans, and no other scan is added.
  claim if succeeds {
    every file in files {
      any read_manifest(file: named) returned read {
        named == file and every scan in read { result.has(scan) }
      }
    }
  }

  claim if succeeds {
    every scan in result {
      any read_manifest(file: named) returned read { files.has(named) and read.has(scan) }
    }
  }

  var reader = manifests.Reader(), scans = List<Scan>()
  for file in files {
    scans.append(read_manifest(edit reader, file, is_named: files.size > 1))
  }

  scans
}

fn read_manifest(edit reader: manifests.Reader, file: cli.File, is_named: Bool) -> List<Scan> {
  text = read_text(file)
  reader.parse(text, if is_named { file.text() } else { none }) catch e {
    fail BadInput { message: "{file}: {e.problem}" }
  }
}

pub fn read_baseline(file: cli.File) -> Baseline {
  if file.text() == "old" { :old_code } else { :other_table(read_table(file).rules) }
}

fn read_text(file: cli.File) -> Text {
  io.read_text(file.path()) catch e { fail BadInput { message: "{e}" } }
}
