import ./chant
import ./intonation { Intoned }
import ./word { Mark }
import ./testing/drawn { DrawnPsalm }
import ./testing/proofreader { Stack, expected_stacks }
import ./testing/samples

test "the closings line up under their notes" {
  expect render(samples.titled("Psalm 23")) == """
    Psalm 23
    Tone 8G
      C: ^D (C) (C) ~C *
      C: B C ^A (G) (G) ~G

                                         ^D   ~C
    1                   The Lord is my | shep-herd; *
                                         B C    ^A   ~G
                         therefore can | I lack noth-ing.

                                         ^D  ~C
    2      He shall feed me in a green | pas-ture, *
                                         B    C  ^A  ~G
       and lead me forth beside the wa-| ters of com-fort.

    """
}

test "a flex line ends in its †, and shares the column of bars" {
  source =
    samples.psalm_of([samples.wings.replace(", † ", each(", † ", ",† ", ", †", ",†", " †, "))])
  expect render(source).lines()[5..].join("\n") == """
                                                 ^C~A
    1           He shall defend thee under his | wings, †
                                                 ^D    ~C
              and thou shalt be safe under his | feath-ers *
                                                 B      C   ^A   ~G
       his faithfulness and truth shall be thy | shield and buck-ler.
    """
}

test "an intonation stands over its syllables, and is in the heading with the flex" {
  expect render(Psalm { ..samples.psalm_of([samples.love]), intoned: :first_verse }) == """
    Tone 8G
      C: ^D (C) (C) ~C *
      C: B C ^A (G) (G) ~G
      Intonation: G A
      Flex: ^C (A) (A) ~A

       G  A                               ^C ~A
    1  Be-cause he hath set his love up-| on me, †
                                          ^D  C  ~C
                    therefore will I de-| liv-er him *
                                          B   C   ^A~G
                                 I will | set him up.

    """
}

test "the heading has an intonation or a flex only if it's used, and the chant has it" {
  (verse, intoned) = (each("O † my soul", "O my soul", "O my soul †"), each(Intoned.all))
  var source = Psalm { ..samples.psalm_of(["Praise the Lord", verse]), intoned }
  expect render(source).contains("Intonation") == (intoned is not :no_verse)
  expect render(source).contains("Flex") == (verse == "O † my soul")

  source.choose_chant(chant.Chant { ..source.chant, intonation: [], flex: [] })
  expect render(source).lines()[3] == ""
}

test "a flagged line is printed with its reason and its hand marks" {
  var source = samples.psalm_of(["Praise the Lord * Amen", "* O Melchizedek"])
  source.verses[0].edit_value(each => each.second[0].marks.push(Mark { kind: :bar, letter: 1 }))
  source.verses[0].edit_value(each => each.second[0].marks.push(Mark { kind: :accent, letter: 0 }))
  expect render(source).lines()[4..].join("\n") == """
                      ^D~C
    1    Praise the | Lord *
                  ^
                  A-| men
       ! too short: the closing needs 3 syllables

    2 *
       ! half of the verse is missing: put * between its halves
       O Melchizedek
       ! "Melchizedek" needs its syllables and stresses
    """
}

test "a long recitation wraps early, and a short syllable makes room for its note" {
  verse = "Yea, though I walk through the valley of the shadow of death, I will fear no evil"
  rows = render(samples.psalm_of([verse])).lines()
  expect rows[4].words().list() == ["1", "Yea,", "though", "I"]
  expect rows[6].trim()
    == "walk through the valley of the shadow of death, I will fear no | e- vil *"
}

test "a page never ends inside a verse" {
  verse = "Praise the Lord * for he is good."
  pages =
    render(samples.psalm_of(List.filled(30, verse))).split_text(form_feed).map(page => copy page)
  expect pages.size == 3
  expect pages.all(page => page.lines().size <= page_height and page.ends_with("good.\n"))
}

test "a file can't send control codes to the terminal through its sheet" {
  expect not render(Psalm { ..Psalm.new(), title: "a\x1b[2J" }).contains("\x1b")
}

const vocabulary = [
  "the", "o", "lord,", "salvation", "everlasting", "loving-kindness", "mercy", "σοφία", "詩篇",
]

type Pick = Size where it < 9

// The vocabulary is in lower case, and the tones' pitches begin with a capital.
fn sung_letters(text: Str) -> List<Char> { text.chars.filter(char => unicode.is_letter(char)) }

test "any sheet has each word once and in order, in the page, with its bars in one column" (
  verses: List<(List<Pick>, List<Pick>)>,
  tone: u8,
) {
  texts = verses.map(((first, second)) => {
    [first, second].map(picks => picks.map(pick => vocabulary[pick]).join(" ")).join(" * ")
  })

  var source = samples.psalm_of(texts.map(text => text[..]))
  source.choose_chant(chant.tones[tone % chant.tones.size])

  printed = render(source)
  rows = printed.lines()[3..].filter(row => not row.has('!') and row == row.lower_ascii())
  expect sung_letters(rows.join("")) == sung_letters(texts.join(""))
  expect printed.lines().all(row => unicode.display_width(row) <= page_width)

  bars = rows.filter(row => row.has('|')).map(row => unicode.display_width(row.cut('|').0))
  expect bars.size == source.line_ids().size - source.flagged().size
  expect bars.all(column => column == bars[0])
}

// The psalm's words have to be in lower case.
fn proofread(source: Psalm) {
  printed = render(source).replace(form_feed, "")
  lines = printed.lines()
  expect lines.all(row => unicode.display_width(row) <= 76)

  var rows = List<Stack>(), music = ""
  for row in lines[lines.find("") else lines.size..] {
    if music.is_empty() and row.chars.any(char => char is 'A'..='G' | '♯' | '^' | '~') {
      music = row
    } else {
      rows.push(Stack { above: replace(edit music, ""), below: row })
    }
  }

  expect music.is_empty()
  expected = source.line_ids().flat_map(id => expected_stacks(source, id, id.verse + 1, :sheet))
  proofreader.check(rows, expected)

  // A flagged line may have several hand-placed bars, and it's aligned by its first.
  var bars = rows.flat_map(row => proofreader.columns_with(row.below, "|")), aligned = Set<Int>()
  for id in source.line_ids() {
    count = source.line(id).syllables.count(pointed => pointed.has_bar)
    if count > 0 { aligned.add(bars[0]) }
    bars.remove_range(0, count)
  }

  expect aligned.size <= 1
}

test "a word that's wider than its column is wrapped, and pushes nothing out of line" {
  long = "x".repeat(each(45, 80))
  var source = samples.psalm_of(["{long} lord * {long}", "the {long}y"])
  source.taught["{long}y"] = word.Reading { stresses: [0] }
  proofread(source)
}

test "with any chant, marks and lessons, each syllable is printed once under its own notes" (
  drawn_psalm: DrawnPsalm,
) {
  set_time_limit(120s)
  proofread(drawn_psalm.build())
}

type Bar = single | double

fn Bar.text(self) -> Str {
  if self is :single { "|" } else { "‖" }
}

test "bars that are typed anywhere in a verse make no difference to its sheet" (
  insertions: List<(u8, Bar)>,
) {
  plain = "12 The Lord is my shepherd : therefore can I lack nothing."
  var typed = copy plain
  for (at, bar) in insertions.sorted_by(each => -(each.0 % plain.size)) {
    typed.insert(at % plain.size, bar.text())
  }

  expect render(samples.psalm_of([typed])) == render(samples.psalm_of([plain]))
}

test "a line has only its own bar, even if its file has others in its punctuation" {
  var source = samples.shepherd()
  (side, at, bar) = (each(chant.Side.all), each(0..5), each(Bar.all))
  source.verses[0].edit_value(whole => {
    whole.half(side)[at].before.add(bar.text())
    whole.half(side)[at].after.add(bar.text())
  })

  expect render(source) == render(samples.shepherd())
}
