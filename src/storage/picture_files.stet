// Copies a party's picture files into its folder.
part of storage

// Returns each picture file that the party names, with its contents.
pub fn read_picture_files(wanted: Party, folder: cli.File?) -> List<(Text, List<u8>)> {
  // No two symbols share a picture, whatever its files are called.
  claim if succeeds {
    every at, (_, contents) in result {
      every (_, earlier) in result[..at] { earlier != contents }
    }
  }

  var picture_files = List<(Text, List<u8>)>()
  for label in wanted.labels {
    if label.kind is not :picture_file { continue }
    source = folder
      else fail Problem { message: "use --pictures to name the folder that has {label.face}" }
    contents = io.read("{source.path()}/{label.face}")
    if picture_files.first_where(((_, earlier)) => earlier == contents) is some((name, _)) {
      fail Problem { message: "{label.face} is the same picture as {name}" }
    }

    picture_files.push((label.face, contents))
  }

  picture_files
}

// The folder's pictures may be the user's own, so none is replaced.
fn save_picture(folder: cli.File, name: Str, contents: [u8]) {
  file: Path = "{folder.path()}/pictures/{name}"
  if not io.exists(file) { return io.save_new(file, contents) }
  if io.read(file) != contents {
    fail Problem {
      message: "{folder.text()}/pictures already has a different {name}. Choose another folder, or move it",
    }
  }
}
