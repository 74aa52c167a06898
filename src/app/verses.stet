// The commands that add, type and delete verses.
part of app

pub fn App.insert_verse(edit self, index: Size) {
  @draft = Draft.new(Verse {}, @version())
  @psalm.verses.insert(index, Frozen.of(Verse {}))
  @go_to(LineId { verse: index })
}

pub fn App.add_verse(edit self) {
  @insert_verse(if @cursor.chosen_line(@psalm) is some(id) { id.verse + 1 } else { 0 })
}

pub fn App.edit_verse(edit self) {
  id = @cursor.chosen_line(@psalm) else return @add_verse()
  @draft = Draft.new(@psalm.verses[id.verse].value, @version())
}

// Takes the box after each key. Text of several lines becomes verses, as one step for undo, and the
// typing goes on in a new verse after them.
pub fn App.retype(edit self, take editor: Editor, change: Change) {
  edit draft = @draft else panic("no verse is being typed")
  verses = draft.follow(editor, change) else return
  (notice, is_ended) = (draft.typing_notice(), draft.has_line_break())
  if notice is some(text) { @tell(text) }

  later = @psalm.verses.size - @cursor.line.verse - 1
  @place_typed(verses)
  if is_ended {
    @close_draft()
    @insert_verse(@psalm.verses.size - later)
  }
}

// Puts these in place of the verse at the cursor, which goes to its second half, if any.
fn App.place_typed(edit self, verses: [Verse]) {
  index = @cursor.line.verse
  @psalm.verses[index] = Frozen.of(verses.first() else Verse {})
  for offset in 1..verses.size {
    @psalm.verses.insert(index + offset, Frozen.of(verses[offset]))
  }

  @go_to(LineId {
    verse: index,
    role: if @psalm.verses[index].second.is_empty() { :first } else { :second },
  })
}

pub fn App.stop_typing(edit self) {
  if @draft?.closing_notice() is some(text) { @tell(text) }
  @close_draft()
}

// After a new verse, this begins another.
pub fn App.submit_verse(edit self) {
  goes_on = @draft is some(draft) and draft.is_new_verse()
  @stop_typing()
  if goes_on { @add_verse() }
}

// Makes the edit one step for undo. A verse that's left blank is removed.
fn App.close_draft(edit self) {
  draft = @draft.take() else return
  index = @cursor.line.verse
  if @psalm.verses[index].value.is_blank() {
    _ = @psalm.verses.remove(index)
    @cursor = Cursor.near_verse(@psalm, index)
  }

  if draft.before.psalm == @psalm { @cursor = draft.before.cursor }
  @history.record(draft.before, @psalm)
}

pub fn App.delete_verse(edit self) {
  id = @cursor.chosen_line(@psalm) else return
  @tell("Verse {@psalm.verse_number(id.verse)} is deleted. Undo that with u.")
  @change((edit changed) => _ = changed.verses.remove(id.verse))
  @cursor = Cursor.near_verse(@psalm, id.verse)
}
