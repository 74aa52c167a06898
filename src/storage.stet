// A psalm's file and its sheet's. A save never replaces someone else's writing unless it's told to.
import io
import ./psalm { Psalm }

pub type PsalmFile {
  pub readonly saved: Psalm,
  contents: Frozen<List<u8>>,   // The file, as it was last seen.
  attempted: Frozen<List<u8>>,  // What the last save wrote, which may be there even if it failed.
}

pub data ChangedElsewhere {}

pub ChangedElsewhere is Shown {
  fn text(self) -> LogLine { "another program has changed the file" }
}

pub fn load(path: Path) -> Psalm { Psalm.from_json(io.read(path)) }

// A missing file is a new psalm.
pub fn PsalmFile.open(path: Path) -> PsalmFile {
  contents = Frozen.of(io.read(path) catch io.Error { reason: :missing, .. } {
    Psalm.new().to_json().into_bytes()
  })

  PsalmFile { saved: Psalm.from_json(contents.value), contents, attempted: contents }
}

pub fn PsalmFile.is_behind(self, current: Psalm) -> Bool {
  current != @saved or @attempted != @contents
}

pub fn PsalmFile.save(edit self, path: Path, current: Psalm) {
  if not @is_behind(current) { return }

  encoded = Frozen.of(current.to_json().into_bytes())
  io.update(path, found => {
    if found is some(bytes) and bytes != @contents.value {
      if bytes != @attempted.value { fail ChangedElsewhere {} }
      @contents = @attempted
    }

    @attempted = encoded
    encoded.value
  })

  @contents = encoded
  @saved = current
}

// `written` is what this desk last wrote there.
pub type SheetFile { written: Frozen<List<u8>>? = none }

pub fn SheetFile.new() -> SheetFile { SheetFile {} }

// Unless `replaces_any`, this fails if the file holds neither this sheet nor the last one.
pub fn SheetFile.save(edit self, path: Path, sheet: Str, replaces_any: Bool) {
  encoded = Frozen.of(copy sheet.bytes)
  io.update(path, found => {
    is_kept = found is some(bytes) and bytes != encoded.value and bytes != @written?.value
    if is_kept and not replaces_any { fail ChangedElsewhere {} }
    encoded.value
  })

  @written = encoded
}
