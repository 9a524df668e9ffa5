// The contents of rulings.json.
import json { Json }
import ./docket { Decision, Docket, is_restored }
import ./study { Refusal, Researchers, Study }

data Saved { researchers: Researchers, rulings: List<Decision>, set_aside: List<Decision> }

Saved is Json { is_saved = true }

pub fn encode(docket: Docket) -> Text {
  // The file has every ruling, whether it's in force or set aside.
  claim any file: Saved {
    json.means_as_saved(result, file)
      and file.researchers == docket.study.researchers
      and file.rulings == docket.decisions()
      and file.set_aside == docket.set_aside
  }

  saved = Saved {
    researchers: docket.study.researchers,
    rulings: docket.decisions(),
    set_aside: docket.set_aside,
  }

  json.pretty(json.encode(saved)) + "\n"
}

pub fn decode(take study: Study, contents: [u8]) -> Docket {
  claim if succeeds { identical(result.study.value, old study) }
  claim if succeeds {
    any file: Saved {
      json.means_as_saved(json.unmarked(contents), file)
        and file.researchers == (old study).researchers
        and is_restored(result, file.rulings + file.set_aside)
    }
  }

  saved = parse(contents)
  if saved.researchers != study.researchers {
    Researchers { first, second } = saved.researchers
    fail Refusal { message: "rulings.json was made with {first} as FIRST and {second} as SECOND" }
  }

  // What was set aside gets another chance, since the researchers' files may have been put back.
  Docket.restore(study, saved.rulings + saved.set_aside)
}

pub fn researchers_in(contents: [u8]) -> Researchers { parse(contents).researchers }

fn parse(contents: [u8]) -> Saved {
  json.decode_saved<Saved>(contents) catch e {
    fail Refusal { message: "rulings.json is damaged: {e}" }
  }
}
