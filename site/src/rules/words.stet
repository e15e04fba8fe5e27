// How times, amounts and recipes are written for people.
import ./cauldron { CauldronId }
import ./clock { Minute }
import ./recipes { Recipe, Supply }

pub fn time(minute: Minute) -> Text {
  "{(minute / 60 % 24).zero_pad(2)}:{(minute % 60).zero_pad(2)}"
}

pub fn span(minutes: Int) -> Text {
  if minutes < 60 { return "{minutes} min" }
  if minutes % 60 == 0 { "{minutes / 60} h" } else { "{minutes / 60} h {minutes % 60} min" }
}

// Liters or kilos. It rounds down, so that the stores never look fuller than they are.
pub fn amount(supply: Supply, thousandths: Int) -> Text {
  if 0 < thousandths < 1000 {
    return "{thousandths} {if supply.unit == "L" { "mL" } else { "g" }}"
  }

  whole = (thousandths / 1000).with_commas()
  tenths = thousandths % 1000 / 100
  if tenths == 0 { "{whole} {supply.unit}" } else { "{whole}.{tenths} {supply.unit}" }
}

pub fn supply_name(supply: Supply) -> Text { supply.label.lower_ascii() }

pub fn portions(count: Int) -> Text { count.with_noun("portion", "portions") }

pub fn people(count: Int) -> Text { count.with_noun("person", "people") }

pub fn cauldrons(ids: [CauldronId]) -> Text { ids.map(id => "cauldron {id + 1}").join(" and ") }

pub table recipe_name(recipe: Recipe) -> Str {
  :lentil       => "Lentil soup"
  :tarhana      => "Tarhana soup"
  :beans        => "Bean stew"
  :canned_beans => "Canned beans"
  :rice         => "Rice pilaf"
  :bulgur       => "Bulgur pilaf"
}

pub table turkish_name(recipe: Recipe) -> Str {
  :lentil       => "Mercimek çorbası"
  :tarhana      => "Tarhana çorbası"
  :beans        => "Kuru fasulye"
  :canned_beans => "Konserve fasulye"
  :rice         => "Pirinç pilavı"
  :bulgur       => "Bulgur pilavı"
}

expect [365, 1500].map(time) == ["06:05", "01:00"]
expect [45, 120, 95].map(span) == ["45 min", "2 h", "1 h 35 min"]
expect [0, 99, 2590, 1_200_000].map(n => amount(:water, n)) == ["0 L", "99 mL", "2.5 L", "1,200 L"]
