// A psalm's file and its sheet's. A save never replaces someone else's writing unless it's told to.
import io
import ./psalm { Psalm }

type Contents = Frozen<List<u8>>

// How the file stands to the psalm that was last saved in it. An `attempt` is what a failed save
// was writing, which may be there all the same.
type Standing =
  | untouched                      // The psalm hasn't changed since it was opened.
  | in_step                        // It has, and nothing has gone wrong since it was last saved.
  | in_doubt(attempt: Contents)    // A save has failed.
  | displaced(attempt: Contents?)  // The file has been found to hold something else.

fn Standing.attempt(self) -> Contents? {
  match self {
    :untouched | :in_step => none
    :in_doubt(attempt) => attempt
    :displaced(attempt) => attempt
  }
}

pub type PsalmFile {
  pub readonly saved: Psalm,
  contents: Contents?,  // The file, as this desk opened or left it, if there was one.
  standing: Standing = :untouched,
}

pub data ChangedElsewhere {}

pub ChangedElsewhere is Shown {
  fn text(self) -> LogLine { "another program has changed the file" }
}

pub fn load(path: Path) -> Psalm { Psalm.from_json(io.read(path)) }

fn read_if_there(path: Path) -> Contents? {
  Frozen.of(io.read(path) catch io.Error { reason: :missing, .. } { return none })
}

// A missing file is a new psalm.
pub fn PsalmFile.open(path: Path) -> PsalmFile {
  contents = read_if_there(path)
  saved = if contents is some(bytes) { Psalm.from_json(bytes.value) } else { Psalm.new() }
  PsalmFile { saved, contents }
}

// Takes the psalm after each key, since an edit may be undone before it's saved.
pub fn PsalmFile.follow(edit self, current: Psalm) {
  if @standing is :untouched and current != @saved { @standing = :in_step }
}

pub fn PsalmFile.is_behind(self, current: Psalm) -> Bool {
  current != @saved or match @standing {
    :untouched | :in_step => false
    :in_doubt(attempt) => attempt != @contents
    :displaced(_) => true
  }
}

pub fn PsalmFile.save(edit self, path: Path, current: Psalm) {
  if @is_behind(current) { @write(path, current) }
}

// The last save. If the psalm was changed, it also makes sure that the file still holds it.
pub fn PsalmFile.close(edit self, path: Path, current: Psalm) {
  is_lost = @standing is not :untouched and read_if_there(path) != @contents
  if is_lost or @is_behind(current) { @write(path, current) }
}

fn PsalmFile.write(edit self, path: Path, current: Psalm) {
  encoded = Frozen.of(current.to_json().into_bytes())
  io.update(path, found => {
    if found is some(bytes) { @check_is_ours(bytes) }

    // This is how it stands if the write fails from here on.
    @standing = if @standing is :displaced(_) { :displaced(encoded) } else { :in_doubt(encoded) }
    encoded.value
  })

  (@saved, @contents, @standing) = (current, encoded, :in_step)
}

// Fails unless the file holds what this desk left there, or what it last tried to.
fn PsalmFile.check_is_ours(edit self, found: [u8]) {
  if found == @contents?.value { return }

  attempt = @standing.attempt()
  @standing = :displaced(attempt)
  if found != attempt?.value { fail ChangedElsewhere {} }
  @contents = attempt
}

// `written` is what this desk last wrote there.
pub type SheetFile { written: Contents? = none }

pub fn SheetFile.new() -> SheetFile { SheetFile {} }

// Unless `replaces_any`, this fails if the file holds neither this sheet nor the last one.
pub fn SheetFile.save(edit self, path: Path, sheet: Str, replaces_any: Bool) {
  encoded = Frozen.of(copy sheet.bytes)
  io.update(path, found => {
    is_kept = found is some(bytes) and bytes != encoded.value and bytes != @written?.value
    if is_kept and not replaces_any { fail ChangedElsewhere {} }
    encoded.value
  })

  @written = encoded
}
