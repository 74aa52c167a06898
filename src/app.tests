import ./chant { Side }
import ./sheet
import ./word { Mark, Syllable }
import ./testing/box_model { Typist }
import ./testing/driver { Desk }
import ./testing/key
import ./testing/samples

table Press    | keys: Str {
  add          | "a"
  insert       | "i"
  retype       | "e"
  delete       | "d"
  bar          | "|"
  accent       | "^"
  clear        | "x"
  refrain      | "m"
  flex         | "f"
  intone       | "o"
  lesson       | "w"
  here         | "h"
  chants       | "c"
  next         | "n"
  title        | "t"
  undo         | "u"
  redo         | "r"
  hyphen       | "-"
  space        | " "
  star         | "*"
  dagger       | "†"
  enter        | "\r"
  tab          | "\t"
  escape       | key.escape
  backspace    | key.backspace
  erase_word   | key.erase_word
  erase_before | key.erase_before
  to_start     | key.to_start
  up           | key.up
  down         | key.down
  right        | key.right
  left         | key.left
  page_down    | key.page_down
  click        | key.click(20, 7)
  words        | key.paste(" İo\u{301}n’s Lord")
  repeats      | key.paste("shepherd nothing ")
  verses       | key.paste(" sing\n\n7 Praise : the Lord")
}

// A hand mark, and just where it is.
// `word_index` counts from the start of its half, so that a † makes no difference to it.
data Placed { verse: Size, side: Side, word_index: Int, spelling: Text, mark: Mark }

// How many words of its half come before a line.
fn words_before(source: Psalm, id: LineId) -> Int {
  if id.role is :first { source.verses[id.verse].first.size - source.words(id).size } else { 0 }
}

fn Placed.is_in(self, source: Psalm, id: LineId) -> Bool {
  (@verse, @side) == (id.verse, id.role.side)
    and 0 <= @word_index - words_before(source, id) < source.words(id).size
}

fn placed_marks(source: Psalm) -> List<Placed> {
  var all = List<Placed>()
  for verse, whole in source.verses {
    for side in Side.all {
      for word_index, each in whole.value.half(side) {
        for mark in each.marks {
          all.push(Placed { verse, side, word_index, spelling: each.spelling, mark })
        }
      }
    }
  }

  all
}

fn renumber(edit marks: [Placed], from_verse: Int, distance: Int) {
  for edit each in marks {
    if each.verse >= from_verse { each.verse += distance }
  }
}

fn toggle(edit marks: List<Placed>, earlier: App, kind: MarkKind) {
  id = earlier.cursor.line
  if earlier.psalm.verses.is_empty() or earlier.psalm.words(id).is_empty() { return }

  Syllable { word_index, span, .. } =
    earlier.psalm.line(id).syllables[earlier.cursor.syllable].syllable
  in_half = words_before(earlier.psalm, id) + word_index
  count = marks.size
  marks.retain(
    each => not each.is_in(earlier.psalm, id)
      or (each.word_index, each.mark.kind) != (in_half, kind)
      or not span.has(each.mark.letter)
  )
  if marks.size < count { return }

  if kind is :bar {
    marks.retain(each => not each.is_in(earlier.psalm, id) or each.mark.kind is :accent)
  }

  spelling = earlier.psalm.words(id)[word_index].spelling
  mark = Mark { kind, letter: span.start }
  marks.push(Placed { verse: id.verse, side: id.role.side, word_index: in_half, spelling, mark })
}

// refrain.tests has a model of which lines are repeats.
fn copy_to_repeats(edit marks: List<Placed>, source: Psalm, chosen: LineId) {
  originals = marks.filter(each => each.is_in(source, chosen))
  if originals.is_empty() { return }

  for id in refrain.repeats_of(source, chosen) {
    marks.retain(each => not each.is_in(source, id))
    for each in originals {
      in_line = each.word_index - words_before(source, chosen)
      marks.push(Placed {
        ..each,
        verse: id.verse,
        word_index: words_before(source, id) + in_line,
        spelling: source.words(id)[in_line].spelling,
      })
    }
  }
}

// Where the marks should be after any key but typing, undo and redo.
fn marks_after(earlier: App, press: Press) -> List<Placed> {
  var marks = placed_marks(earlier.psalm)
  if earlier.dialog is not none { return marks }

  id = earlier.cursor.line
  match press {
    :bar => toggle(edit marks, earlier, :bar)
    :accent => toggle(edit marks, earlier, :accent)
    :clear => marks.retain(each => not each.is_in(earlier.psalm, id))
    :refrain => copy_to_repeats(edit marks, earlier.psalm, id)
    :insert => renumber(edit marks, id.verse, 1)
    :add => renumber(edit marks, id.verse + 1, 1)
    :delete => {
      marks.retain(each => each.verse != id.verse)
      renumber(edit marks, id.verse, -1)
    }
    else => {}
  }

  marks
}

// Follows the keys, and checks what each one did. `settled` is the psalm before any typing that's
// under way.
type Watcher {
  settled: Psalm,
  past: List<Psalm> = [],
  future: List<Psalm> = [],
  typing: Typist? = none,
}

fn Watcher.check_typing(edit self, earlier: App, press: Press, now: App) {
  index = earlier.cursor.line.verse
  var model = @typing.take() else Typist.new(earlier.psalm.verses[index].value)
  if press is not :enter | :escape | :tab | :up | :down | :page_down | :click {
    model.press(press.keys)
  } else if now.draft is some(draft) {
    // Where these leave the cursor depends on how the text wraps.
    model.move_to(word.letters(draft.editor.before_cursor).size)
  }

  later = earlier.psalm.verses[index + 1..]
  end = now.psalm.verses.size - later.size
  expect now.psalm.verses[..index] == earlier.psalm.verses[..index]
    and now.psalm.verses[end..] == later
  model.check(now.psalm.verses[index..end].flat_map(each => each.value.words()))
  if now.draft is not none and press is not :enter | :verses { @typing = model }
}

fn Watcher.check(edit self, earlier: App, press: Press, now: App) {
  if earlier.draft is not none {
    @check_typing(earlier, press, now)
  } else if earlier.dialog is none and press is :undo | :redo {
    if press is :undo and @past.pop() is some(undone) {
      @future.push(replace(edit @settled, undone))
    }

    if press is :redo and @future.pop() is some(redone) {
      @past.push(replace(edit @settled, redone))
    }

    expect now.psalm == @settled
  } else {
    (found, expected) = (placed_marks(now.psalm), marks_after(earlier, press))
    expect found.map(each => "{each}").sorted() == expected.map(each => "{each}").sorted()
  }

  if now.draft is none {
    @settle(now.psalm)
  } else if press is :enter {
    @settle(earlier.psalm)  // One verse has ended, and the next has begun.
  } else if press is :verses {
    var pasted = copy now.psalm
    expect pasted.verses.remove(now.cursor.line.verse).value.is_blank()
    @settle(pasted)
  }
}

fn Watcher.settle(edit self, current: Psalm) {
  if current == @settled { return }
  @past.push(replace(edit @settled, current))
  @future.clear()
}

type Presses = List<Press> where it.size <= 60
type Extent = Int where 1 <= it <= 100

test "whatever is pressed, no mark moves or goes silently, and undo gets everything back" (
  starts_divided: Bool,
  starts_repeated: Bool,
  starts_editing: Bool,
  presses: Presses,
  columns: Extent,
  rows: Extent,
) {
  set_time_limit(120s)
  var desk = Desk.new(samples.shepherd())
  desk.press("|{key.down}{key.right.repeat(2)}^")
  if starts_divided { desk.press("{key.up}{key.left.repeat(2)}f") }
  if starts_repeated {
    desk.press("a{desk.verses()[0].lower_ascii()}{key.escape}")
    desk.press("{key.left}^{key.up.repeat(2)}")
  }

  desk.session.resize((columns, rows))
  if starts_editing { desk.press("e") }

  var watcher = Watcher {
    settled: desk.app.psalm,
    past: desk.app.history.past.map(version => version.psalm),
  }

  for press in presses {
    (earlier, marks) = (desk.app, samples.mark_count(desk.app.psalm))
    desk.press(press.keys)
    watcher.check(earlier, press, desk.app)
    if earlier.dialog is some(:chant_menu(_) | :chant_form(_)) {
      expect desk.app.psalm.verses == earlier.psalm.verses
    }

    expect desk.app.psalm.verses.is_empty() or desk.app.psalm.line_ids().has(desk.app.cursor.line)

    was_asked = earlier.draft is none
      and earlier.dialog is none
      and press is :bar | :accent | :clear | :undo | :redo
    if samples.mark_count(desk.app.psalm) < marks and not was_asked {
      expect desk.app.notice.contains("Undo")
    }
  }

  desk.press(key.escape)
  expect Psalm.from_json(desk.app.psalm.to_json()) == desk.app.psalm
  expect sheet.render(desk.app.psalm).count("! ") == desk.app.psalm.flagged().size
  while not desk.app.history.past.is_empty() { desk.app.undo() }
  expect desk.app.psalm == samples.shepherd()
}
