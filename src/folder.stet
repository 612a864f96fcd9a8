// The folder for the sheets: making it, writing them, and telling the user what's wrong with it.
import file_changes
import file_details
import io
import ./shortlist { most_wanted }

pub type SheetFolder { path: Path, saved_count: Int = 0, failure: io.Error? = none }

pub type Unusable = cannot_make(io.Error) | cannot_write(io.Error)

pub Unusable is Shown {
  fn text(self) -> LogLine {
    match self {
      :cannot_make(e) => "can't make the folder {e}"
      :cannot_write(e) => "can't write in the folder {e}"
    }
  }
}

// Makes the folder if it's missing, and checks that a file can be made there.
pub fn SheetFolder.open(path: Path) -> SheetFolder {
  io.make_folders(path) catch e { fail Unusable.cannot_make(e) }

  // A trial file with no name can't be left behind or replace one of the user's.
  _ = file_changes.create_unnamed(path) catch e { fail Unusable.cannot_write(e) }
  SheetFolder { path }
}

fn sheet_name(place: Int) -> Text { "{place}.svg" }

// Writes the sheets in order, and stops at the first that fails, which is kept for `report`.
pub fn SheetFolder.save(edit self, count: Int, draw: fn(Int) -> Text) {
  for i in 0..count {
    io.save("{@path}/{sheet_name(i + 1)}", draw(i)) catch e {
      @failure = e
      return
    }

    @saved_count = i + 1
  }
}

pub fn SheetFolder.has_failed(self) -> Bool { @failure is not none }

// Names any sheet that couldn't be written, and then the older ones, on standard error.
pub fn SheetFolder.report(self) {
  if @failure is some(e) { Log.line("onenet: can't write the sheet {e}") }
  names = @older_sheets() catch e {
    Log.line("onenet: can't look for older sheets such as {e}")
    return
  }

  if not names.is_empty() {
    io.print_error("onenet: older sheets remain in the folder: {names.join(", ")}")
  }
}

// Each name is looked up, since a folder that can be written can't always be listed.
fn SheetFolder.older_sheets(self) -> List<Text> {
  var names = List<Text>()
  for place in @saved_count + 1..=most_wanted {
    name = sheet_name(place)
    found = file_details.metadata("{@path}/{name}", follow: false)
    if found is some(entry) and entry.kind is not :folder { names.push(name) }
  }

  names
}
