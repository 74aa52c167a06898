import ./view
import ./testing/drawn { DrawnPsalm }
import ./testing/driver { Desk }
import ./testing/key
import ./testing/proofreader { Stack, expected_stacks }
import ./testing/samples

// Reads the verses from between the two rules. They take two rows each, and a flag's rows one.
fn verse_rows(frame: Frame) -> List<Stack> {
  all = frame.runs()
  parts = all.split_where(runs => runs.any(run => run.text.contains("─")))
  var rows = List<Stack>(), music: Text? = none
  for runs in parts[1] {
    text = runs.map(run => run.text).join("")
    if music is none and not runs.any(run => run.style == view.theme.error) {
      music = text
    } else {
      rows.push(Stack { above: music.take() else "", below: text })
    }
  }

  rows
}

fn proofread(source: Psalm, columns: Int, selected: Int = 0) {
  ids = source.line_ids()
  expected = ids.flat_map(
    id => expected_stacks(source, id, source.verse_number(id.verse), :screen(id == ids[selected]))
  )

  // The window is tall enough for a letter to a row.
  var desk = Desk.new(source)
  desk.press(key.down.repeat(selected))
  desk.resize(columns, 40 + 2 * expected.sum(each => max(each.below.char_count(), each.above.size)))
  proofreader.check(verse_rows(desk.frame), expected)
}

type Columns = Int where 1 <= it <= 120

test "at any width, the screen has each syllable once under its own notes" (
  drawn_psalm: DrawnPsalm,
  columns: Columns,
  selected: u8,
) {
  set_time_limit(120s)
  source = drawn_psalm.build()
  if source.verses.is_empty() { return }

  if columns < 13 {
    var desk = Desk.new(source)
    desk.resize(columns, 200 + 10 * source.line_ids().size)
    shown = verse_rows(desk.frame).map(row => row.above + row.below).join("")

    // The list keeps a column for its scroll bar.
    expect shown.replace(" ", "")
      == "Toonarrow".repeat(if columns == 1 { 0 } else { source.line_ids().size })
  } else {
    proofread(source, columns, selected % source.line_ids().size)
  }
}

test "no letter is cut off or drawn over as the window narrows" {
  proofread(samples.shepherd(), each(13..=60))
}

test "nor is a flex line's †" { proofread(samples.psalm_of([samples.wings]), each(13..=60)) }

test "a long verse number leaves room for the words" {
  proofread(samples.psalm_of(["4000000000 Melchizedek is king * and a priest"]), each(20..=40))
}

test "a flag is shown whole in a narrow window" {
  proofread(samples.psalm_of(["詩篇"]), each(13..=20))
}

test "the cursor brings each syllable into view, in a line that's taller than the window" {
  source = samples.psalm_of(["we go in to a city ".repeat(each(3, 40))])
  var desk = Desk.new(source)
  desk.resize(each(24, 40, 80), 24)

  for pointed in reverse source.line(LineId {}).syllables[..desk.app.cursor.syllable + 1] {
    expected = proofreader.syllable_stack(source.words(LineId {}), pointed)
    expect proofreader.ink_of(desk.highlighted) == proofreader.ink_of(expected.below)
    desk.press(key.left)
  }
}
