// The figures that a row of the plan has, each with its column.
import ./cells { Column }
import ./division { Credits }
import ./plan { Plan }
import ./tree { Id }

// The value is none for a minimum or a ceiling that a project doesn't have.
pub data Figure { column: Column, value: Credits? }

pub fn of(plan: Plan, id: Id) -> List<Figure> {
  unit = plan.units[id]
  weight = Figure { column: :weight, value: unit.weight }
  match unit.role {
    :branch(:university) => [Figure { column: :credits, value: plan.credits }]
    :branch(_) => [weight]
    :project(needs) => [
      weight,
      Figure { column: :request, value: needs.request },
      Figure { column: :minimum, value: if needs.minimum > 0 { needs.minimum } else { none } },
      Figure { column: :ceiling, value: needs.ceiling },
    ]
  }
}

// As it's typed, and as it's written in the file.
pub fn Figure.digits(self) -> Text {
  if @value is some(value) { "{value}" } else { "" }
}

fn Figure.words(self) -> Text { @value?.with_commas() else "none" }

// As in "weight 1, request 10,000".
pub fn listed(figures: [Figure]) -> Text {
  figures
    .filter(each => each.value is not none)
    .map(each => "{each.column.name} {each.words()}")
    .join(", ")
}

// As in "weight 1 → 2, ceiling 11,000 → none". Both are figures of the same unit.
pub fn changes(before: [Figure], after: [Figure]) -> Text {
  var phrases = List<Text>()
  for position, was in before {
    now = after[position]
    if now != was {
      phrases.push("{was.column.name} {was.words()} → {now.words()}")
    }
  }

  phrases.join(", ")
}
