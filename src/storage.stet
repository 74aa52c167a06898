// A psalm's file and its sheet's. A save never replaces someone else's writing unless it's told to.
import io
import ./psalm { Psalm }

pub type PsalmFile {
  pub readonly saved: Psalm,
  contents: Frozen<List<u8>>?,   // The file, as this desk opened or left it, if there was one.
  attempted: Frozen<List<u8>>?,  // What the last save wrote, which may be there even if it failed.
  is_edited: Bool = false,       // Whether the psalm has changed since it was opened.
  is_displaced: Bool = false,    // Whether the file has been found not to hold `saved`.
}

pub data ChangedElsewhere {}

pub ChangedElsewhere is Shown {
  fn text(self) -> LogLine { "another program has changed the file" }
}

pub fn load(path: Path) -> Psalm { Psalm.from_json(io.read(path)) }

fn read_if_there(path: Path) -> Frozen<List<u8>>? {
  Frozen.of(io.read(path) catch io.Error { reason: :missing, .. } { return none })
}

// A missing file is a new psalm.
pub fn PsalmFile.open(path: Path) -> PsalmFile {
  contents = read_if_there(path)
  saved = if contents is some(bytes) { Psalm.from_json(bytes.value) } else { Psalm.new() }
  PsalmFile { saved, contents, attempted: contents }
}

// Takes the psalm after each key, since an edit may be undone before it's saved.
pub fn PsalmFile.follow(edit self, current: Psalm) { @is_edited = @is_edited or current != @saved }

pub fn PsalmFile.is_behind(self, current: Psalm) -> Bool {
  current != @saved or @attempted != @contents or @is_displaced
}

pub fn PsalmFile.save(edit self, path: Path, current: Psalm) {
  @follow(current)
  if not @is_behind(current) { return }

  encoded = Frozen.of(current.to_json().into_bytes())
  io.update(path, found => {
    if found is some(bytes) and bytes != @contents?.value {
      if bytes != @attempted?.value {
        @is_displaced = true
        fail ChangedElsewhere {}
      }

      @contents = @attempted
    }

    @attempted = encoded
    encoded.value
  })

  (@saved, @contents, @is_displaced) = (current, encoded, false)
}

// The last save. If the psalm was edited, it also makes sure that the file still holds it.
pub fn PsalmFile.close(edit self, path: Path, current: Psalm) {
  if @is_edited and read_if_there(path) != @contents { @is_displaced = true }
  @save(path, current)
}

// `written` is what this desk last wrote there.
pub type SheetFile { written: Frozen<List<u8>>? = none }

pub fn SheetFile.new() -> SheetFile { SheetFile {} }

// Unless `replaces_any`, this fails if the file holds neither this sheet nor the last one.
pub fn SheetFile.save(edit self, path: Path, sheet: Str, replaces_any: Bool) {
  encoded = Frozen.of(copy sheet.bytes)
  io.update(path, found => {
    is_kept = found is some(bytes) and bytes != encoded.value and bytes != @written?.value
    if is_kept and not replaces_any { fail ChangedElsewhere {} }
    encoded.value
  })

  @written = encoded
}
