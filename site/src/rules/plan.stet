// What the team typed about their experiment: what they measure, and the settings that they vary.
import json { Json }
import unicode
import ./combination { FactorCount, max_factors }
import ./design { Budget }
import ./numbers
import ./splits { Split }

// The levels are text, since they may be "matte" and "glossy". `id` outlasts a change of name.
pub data Setting { key id: Int, name: Text = "", low: Text = "", high: Text = "", unit: Text = "" }

pub table Goal | label: Str {
  highest      | "Higher is better"
  lowest       | "Lower is better"
}

pub data Plan {
  title: Text = "",
  response: Text = "",
  unit: Text = "",
  goal: Goal = :highest,
  settings: List<Setting>,
  budget: Budget = :sixteen,
  next_setting_id: Int = max_factors,
  split: Split = :one,
}

pub Plan is Json

pub fn Plan.blank() -> Plan { Plan { settings: List.filled_by(4, id => Setting { id }) } }

pub fn Plan.setting_ids(self) -> List<Int> { @settings.map(setting => setting.id) }

pub fn with_unit(amount: Str, unit: Str) -> Text {
  if unit.is_empty() { amount } else { "{amount} {unit}" }
}

pub fn heading(name: Str, unit: Str) -> Text {
  if unit.is_empty() { name } else { "{name} ({unit})" }
}

pub fn Setting.level(self, is_high: Bool) -> Str {
  if is_high { @high } else { @low }
}

pub fn Setting.level_with_unit(self, is_high: Bool) -> Text { with_unit(@level(is_high), @unit) }

// Only a setting whose levels are numbers has values between them.
pub fn Setting.range(self) -> (F64, F64)? { (try numbers.read(@low), try numbers.read(@high)) }

// An id is never used again, or a new setting could inherit a removed one's results.
pub fn Plan.add_setting(edit self) {
  @settings.push(Setting { id: @next_setting_id })
  @next_setting_id += 1
}

// Drops stray spaces and the rows that were left empty.
pub fn Plan.tidied(self) -> Plan {
  Plan {
    ..self,
    title: unicode.trim(@title),
    response: unicode.trim(@response),
    unit: unicode.trim(@unit),
    settings: @settings.map(setting => setting.tidied()).filter(setting => not setting.is_empty()),
  }
}

fn Setting.tidied(self) -> Setting {
  Setting {
    id: @id,
    name: unicode.trim(@name),
    low: unicode.trim(@low),
    high: unicode.trim(@high),
    unit: unicode.trim(@unit),
  }
}

fn Setting.is_empty(self) -> Bool { "{@name}{@low}{@high}{@unit}".is_empty() }

// One piece of a plan's wording, such as "slow" for "Stirring's low".
data Phrase { subject: Text, text: Text }

fn Plan.phrases(self) -> List<Phrase> {
  var phrases: List<Phrase> = [
    phrase("The result's name", @response),
    phrase("The result's unit", @unit),
  ]
  for setting in @settings {
    phrases.push(phrase("{setting.name}'s name", setting.name))
    phrases.push(phrase("{setting.name}'s low", setting.low))
    phrases.push(phrase("{setting.name}'s high", setting.high))
    phrases.push(phrase("{setting.name}'s unit", setting.unit))
  }

  phrases
}

fn phrase(subject: Str, text: Str) -> Phrase {
  Phrase { subject, text: unicode.words(text).join(" ") }
}

// What the results are listed under. The title, the aim, the budget and stray spaces don't count.
pub fn Plan.wording(self) -> List<Text> { @phrases().map(it => it.text) }

pub data Change { subject: Text, from: Text, to: Text }

// Whether `changes` has the old and the new text of each piece of wording that differs.
pub spec fn tells_all(changes: [Change], before: Plan, after: Plan) -> Bool {
  before.wording().size == after.wording().size and every at, from in before.wording() {
    to = after.wording()[at]
    from == to or any change in changes { change.from == from and change.to == to }
  }
}

// `edited` has to have the same rows of settings.
pub fn Plan.changes_to(self, edited: Plan) -> List<Change> {
  claim if @wording().size == edited.wording().size { tells_all(result, self, edited) }

  (before, after) = (@phrases(), edited.phrases())
  pieces = List.filled_by(before.size, at => {
    Change { subject: before[at].subject, from: before[at].text, to: after[at].text }
  })

  pieces.filter(piece => piece.from != piece.to)
}

// Where on the form a problem is. A setting is known by its id.
pub type Place = response | setting(Int) | settings | budget | split
pub data Problem { place: Place, message: Text }

// Says what stops a tidied plan from being laid out.
pub fn Plan.problems(self) -> List<Problem> {
  var problems = List<Problem>()
  if @response.is_empty() {
    problems.push(Problem { place: :response, message: "Say what you'll measure." })
  }

  for index, setting in @settings {
    message = setting.problem(@settings[..index]) else continue
    problems.push(Problem { place: :setting(setting.id), message })
  }

  count = FactorCount.of(@settings.size)
    else return problems
      + [Problem { place: :settings, message: "Fill in from two to eight settings." }]

  if not @budget.is_enough_for(count) {
    problems.push(Problem { place: :budget, message: "{count} settings need more runs than that." })
  } else if not @split.suits(count, @budget) {
    message =
      "{count} settings in {@budget.runs} runs can't be split into {@split.batches} batches."
    problems.push(Problem { place: :split, message })
  }

  problems
}

fn Setting.problem(self, earlier: [Setting]) -> Str? {
  if @name.is_empty() { return "Give this setting a name." }
  if earlier.any(other => unicode.name_key(other.name) == unicode.name_key(@name)) {
    return "Another setting has this name."
  }

  if @low.is_empty() or @high.is_empty() { return "Give both a low and a high value." }
  if @range() is some((low, high)) {
    return if low < high { none } else { "The low value has to be below the high one." }
  }

  if unicode.lower(@low) == unicode.lower(@high) { "The two values have to differ." } else { none }
}
