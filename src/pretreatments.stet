// The pretreatments that a test can have. They're picked from a list and never typed, since results
// are only compared when their pretreatments have exactly the same name.
import ./records { Pretreatment }

const standard: List<Pretreatment> = [
  "Untreated", "Smoke", "Heat", "Heat and smoke", "Hot water", "Scarified", "Gibberellic acid",
]

pub fn names() -> List<Text> { standard.map(it => Text(it)) }

pub fn is_known(name: Str) -> Bool { standard.any(it => it == name) }
