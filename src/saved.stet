// The contents of rulings.json.
import json { Json }
import ./docket { Decision, Docket }
import ./study { Refusal, Researchers, Study }

data Saved { researchers: Researchers, rulings: List<Decision>, set_aside: List<Decision> }

Saved is Json { is_saved = true }

pub fn encode(docket: Docket) -> Text {
  saved = Saved {
    researchers: docket.study.researchers,
    rulings: docket.decisions(),
    set_aside: docket.set_aside,
  }

  json.pretty(json.encode(saved)) + "\n"
}

pub fn decode(take study: Study, contents: [u8]) -> Docket {
  saved = json.decode_saved<Saved>(contents) catch e {
    fail Refusal { message: "rulings.json is damaged: {e}" }
  }

  if saved.researchers != study.researchers {
    Researchers { first, second } = saved.researchers
    fail Refusal { message: "rulings.json was made with {first} as FIRST and {second} as SECOND" }
  }

  // What was set aside gets another chance, since the researchers' files may have been put back.
  Docket.restore(study, saved.rulings + saved.set_aside)
}
