// The columns of lows and highs, which every table of runs has.
import fields
import extra/data_table
import ../rules/combination { Combination, Factor, letter }
import ../rules/plan { Setting, heading }

// A data table can only sort by a named field, so each row has one of these, named `levels`.
pub data Levels { a: Bool, b: Bool, c: Bool, d: Bool, e: Bool, f: Bool, g: Bool, h: Bool }
pub Levels is fields.Fields

pub spec fn Levels.in_order(self) -> [Bool] { [@a, @b, @c, @d, @e, @f, @g, @h] }

pub fn Levels.of(run: Combination) -> Levels {
  claim every factor, is_high in result.in_order() { is_high == run.is_high(factor) }

  Levels {
    a: run.is_high(0),
    b: run.is_high(1),
    c: run.is_high(2),
    d: run.is_high(3),
    e: run.is_high(4),
    f: run.is_high(5),
    g: run.is_high(6),
    h: run.is_high(7),
  }
}

fn field_of(factor: Factor) -> Text { "levels.{letter(factor).lower_ascii()}" }

pub fn factor_of(field: Str) -> Factor? {
  for factor in 0..combination.max_factors {
    if field == field_of(factor) { return factor }
  }

  none
}

pub fn letter_of(field: Str) -> Str? { letter(try factor_of(field)) }

// Every run is drawn, so that Enter can reach the next one and a printout has them all.
pub const one_page = data_table.Query { page_size: 100_000 }

pub fn level_columns(settings: [Setting], sortable: Bool = true) -> List<data_table.Column> {
  List.filled_by(settings.size, factor => {
    label = heading(settings[factor].name, settings[factor].unit)
    data_table.column(field_of(factor), label, sortable: sortable)
  })
}

pub view Level(setting: Setting, is_high: Bool) {
  <span class="level" class.high={is_high}>{setting.level(is_high)}</span>
}
