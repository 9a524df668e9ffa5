// Two cases that both want the word between them, over many sessions and corrections.
import ./app { App }
import ./docket { Docket, Ruling }
import ./marks { Label, Mark, text_of }
import ./samples { study_from }
import ./saved
import ./study { Study }

// The word after a case. If both researchers have marked it, neither case has room for it.
table Word  | typed: Str {
  plain     | "huyu"
  corrected | "yule"
  marked    | `{verb|huyu}`
}

type Spelling = mtaa | mtoi

fn study_with(middle: Word, right: Spelling, last: Word) -> Study {
  study_from("\{address|msee} {middle.typed} \{address|{right.name}} {last.typed}")
}

table Stretch      | case: Size | start: Size | end: Size {
  left             | 0          | 0           | 4
  left_and_middle  | 0          | 0           | 9
  middle_and_right | 1          | 5           | 14
  right            | 1          | 10          | 14
  right_and_last   | 1          | 10          | 19
}

type Turn = rule(Stretch) | reopen(Stretch) | undo | restart(Word, Spelling, Word)

// Each ruling is one mark with a label of its own. `words` is the text up to its end.
data Made { case: Size, mark: Mark, words: Text, is_overruled: Bool = false }

fn Made.ruling(self) -> Ruling { :adjusted([@mark]) }

// Returns none if there's no room, since the screen wouldn't offer that ruling.
fn rule_on(edit app: App, stretch: Stretch, label: Label) -> Made? {
  text = app.study().transcripts[0].text
  mark = Mark.over(text, stretch.start, stretch.end, label)
  made = Made { case: stretch.case, mark, words: text_of(text[..stretch.end]) }
  if not app.docket.has_room_for(made.case, [made.mark]) { return none }

  app.select(made.case)
  app.rule(made.ruling())
  made
}

test "a ruling is overruled for good just when its words are there and its case has another" (
  turns: List<Turn>,
) {
  var app = App.new(Docket.new(study_with(:plain, :mtaa, :plain)))
  var file = saved.encode(app.docket), all = List<Made>()

  // These leave a ruling that's waiting for room.
  opening: List<Turn> = [
    :rule(:middle_and_right),
    :restart(:plain, :mtoi, :plain),
    :rule(:left_and_middle),
    :restart(:plain, :mtaa, :plain),
  ]
  for at, turn in opening + turns {
    match turn {
      :rule(stretch) => if rule_on(edit app, stretch, "r{at}") is some(made) { all.push(made) }
      :reopen(stretch) => {
        app.select(stretch.case)
        app.reopen()
      }
      :undo => app.undo()
      :restart(middle, right, last) => {
        count = app.docket.rulings.size + app.docket.set_aside.size
        app = App.new(saved.decode(study_with(middle, right, last), file))
        expect app.docket.rulings.size + app.docket.set_aside.size == count
      }
    }

    // As in main, nothing is saved unless the App asks for it.
    if app.saving is :due {
      file = saved.encode(app.docket)
      app.note_save(none)
    }

    words = text_of(app.study().transcripts[0].text)
    for edit made in all {
      set_aside = app.docket.set_aside.first_where(decision => decision.ruling == made.ruling())
      if set_aside is not none and words.starts_with(made.words) and not made.is_overruled {
        made.is_overruled = app.docket.rulings.has(made.case)
        if turn is :restart(_, _, _) {
          expect made.is_overruled or not app.docket.has_room_for(made.case, [made.mark])
        }
      }

      expect (set_aside?.is_overruled == true) == made.is_overruled
    }
  }
}
