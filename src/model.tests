// Runs generated histories on the server, and on a plain model that's written from SPEC.md and
// NOTES.md and shares no code with it. Working out a list and its ranges is proved, but writing
// them out isn't, so this checks that the page, the CSV and the JSON each show the right list, and
// that the ranges' JSON follows it.
import csv
import json
import server/scenarios { TestClient, kill, start }
import ./support/requests { range_lines, request_reevaluation, seen_by, try_restore, try_submit }
import ./support/scenes { with_server }
import ./support/users { join }

with scenarios

// There are few of each, so that rules overlap and edits collide.
type RuleName = a | b | c
type Trunk = east | west

// These are in their order as text.
table Dialed | digits: Str {
  abroad     | "011"
  branch     | "200"
  short      | "91"
  emergency  | "911"
}

table Shape | written: Str | matched: Str {
  exact     | "911"        | "911"
  national  | "NXX"        | "200 911"
  any_three | "XXX"        | "011 200 911"
  low       | "[0-2]XX"    | "011 200"
  any_two   | "XX"         | "91"
}

data ModelRule { name: RuleName, shape: Shape, trunk: Trunk, is_prefixed: Bool }

type ModelEdit =
  | insert(ModelRule, RuleName?)
  | remove(RuleName)
  | move(RuleName, RuleName?)
  | redirect(RuleName, Trunk)

fn ModelEdit.json(self) -> Text {
  match self {
    :insert(rule, before) => "\{\"op\":\"insert\",\"rule\":{rule.json()}{place(before)}}"
    :remove(name) => "\{\"op\":\"remove\",\"name\":\"{name.name}\"}"
    :move(name, before) => "\{\"op\":\"move\",\"name\":\"{name.name}\"{place(before)}}"
    :redirect(name, trunk) =>
      "\{\"op\":\"change\",\"name\":\"{name.name}\",\"destination\":\{\"trunk\":\"{trunk.name}\"}}"
  }
}

fn ModelRule.json(self) -> Text {
  "\{\"name\":\"{@name.name}\",\"pattern\":\"{@shape.written}\",\"strip\":0,"
    + "\"prepend\":\"{@prefix()}\",\"destination\":\{\"trunk\":\"{@trunk.name}\"}}"
}

fn plan_json(rules: [ModelRule]) -> Text { "[{rules.map(rule => rule.json()).join(",")}]" }

fn ModelRule.prefix(self) -> Text {
  if @is_prefixed { "8" } else { "" }
}

fn place(before: RuleName?) -> Text {
  if before is some(next) { ",\"before\":\"{next.name}\"" } else { "" }
}

// The desk may restore `target` by any edits, so the model reads back the ones that it wrote.
fn written_edits(shown: scenarios.Reply, target: [ModelRule]) -> List<ModelEdit> {
  var known = List<ModelEdit>()
  for before in [none] + RuleName.all.map(name => some(name)) {
    for rule in target { known.push(:insert(rule, before)) }
    for name in RuleName.all { known.push(:move(name, before)) }
  }

  for name in RuleName.all { known.push(:remove(name)) }
  List.filled_by(shown.int_at("edits.size"), i => {
    written = shown.json_at("edits.{i}")
    known.first_where(wanted => wanted.json() == written) else panic("the model lacks this edit")
  })
}

fn edited(base: [ModelRule], edits: [ModelEdit]) -> List<ModelRule>? {
  var rules = copy base
  for wanted in edits {
    match wanted {
      :insert(rule, before) => {
        if index_of(rules, rule.name) is not none { return none }
        rules.insert(try index_of(rules, before), rule)
      }
      :remove(name) => _ = rules.remove(try index_of(rules, name))
      :move(name, before) => {
        rule = rules.remove(try index_of(rules, name))
        rules.insert(try index_of(rules, before), rule)
      }
      :redirect(name, trunk) => {
        at = try index_of(rules, name)
        rules[at].trunk = trunk
      }
    }
  }

  rules
}

// No name stands for the end of the plan.
fn index_of(rules: [ModelRule], name: RuleName?) -> Size? {
  if name is none { rules.size } else { rules.find_where(rule => some(rule.name) == name) }
}

fn call(rules: [ModelRule], dialed: Dialed) -> Text {
  rule =
    rules.first_where(rule => rule.shape.matched.words().has(dialed.digits)) else return "unrouted"
  "trunk {rule.trunk.name} as {rule.prefix()}{dialed.digits}"
}

// No shape tells two numbers of a group apart, and none matches a number outside the groups.
// They're in the order of their lowest numbers, and `sample` is the one that can be stored.
table Group        | lowest: Str | count: Int | sample: Dialed? | shapes: [Shape] {
  two_digits       | "00"        | 100        | :short          | [:any_two]
  below_200        | "000"       | 200        | :abroad         | [:any_three, :low]
  below_300        | "200"       | 100        | :branch         | [:national, :any_three, :low]
  from_300_but_911 | "300"       | 699        | none            | [:national, :any_three]
  just_911         | "911"       | 1          | :emergency      | [:exact, :national, :any_three]
}

fn rule_for(rules: [ModelRule], group: Group) -> ModelRule? {
  rules.first_where(rule => group.shapes.has(rule.shape))
}

data ModelRange { example: Text, count: Int = 0, tested: Int = 0 }

fn model_ranges(base: [ModelRule], proposed: [ModelRule], stored: [Dialed]) -> List<Text> {
  var found = Map<Text, ModelRange>()
  for group in Group.all {
    (before, after) = (rule_for(base, group), rule_for(proposed, group))
    if before?.trunk == after?.trunk and before?.is_prefixed == after?.is_prefixed { continue }
    names = "{before?.name.name else "unrouted"} {after?.name.name else "unrouted"}"
    edit range = found.get_or_insert(names, ModelRange { example: group.lowest })
    range.count += group.count
    range.tested += stored.count(dialed => some(dialed) == group.sample)
  }

  found.map((names, range) => "{range.count} {range.example} {names} {range.tested}")
}

fn unused(rules: [ModelRule]) -> List<RuleName> {
  rules
    .filter(rule => not Group.all.any(group => rule_for(rules, group) == some(rule)))
    .map(rule => rule.name)
}

// `version` counts the times that they've changed.
data Stored { numbers: List<Dialed> = [], version: Int = 0 }

// `form` is what the reviewer would send from the page that they last read, and `is_read` says
// whether that page is still up to date.
data ModelProposal {
  id: Text,
  edits: List<ModelEdit>,
  base: Size,
  restore: Size? = none,
  verdict: Text? = none,
  stored_when_decided: Stored? = none,
  form: Text,
  is_read: Bool = true,
}

data Desk {
  revisions: List<List<ModelRule>> = [[]],
  proposals: List<ModelProposal> = [],
  stored: Stored = Stored {},
}

fn Desk.current(self) -> Size { @revisions.size - 1 }

// A proposal is picked by counting back from the newest, a base from the current revision, and a
// revision to restore from the base.
type Back = Int where 0 <= it <= 2

type Action =
  | propose(ModelEdit, ModelEdit?, Back)
  | restore(Back, Back)
  | reload(Back)
  | approve(Back)
  | reject(Back)
  | reevaluate(Back)
  | add_or_remove(Dialed)
  | crash

fn Desk.act(edit self, action: Action, ada: TestClient, rex: TestClient) {
  current = @current()
  match action {
    :propose(first, second, back) => {
      var edits: List<ModelEdit> = [first]
      if second is some(wanted) { edits.push(wanted) }
      base = max(current - back, 0)
      reply = try_submit(ada, base, edits.map(wanted => wanted.json()).join(","))
      if edited(@revisions[base], edits) is none {
        expect reply.status() == 400
      } else {
        id = reply.text_at("id")
        @proposals.push(ModelProposal { id, edits, base, form: seen_by(rex, id) })
      }
    }
    :restore(further_back, back) => {
      base = max(current - back, 0)
      restore = base - further_back
      reply = try_restore(ada, base, restore)
      if restore < 0 or @revisions[restore] == @revisions[base] {
        expect reply.status() == 400
      } else {
        id = reply.text_at("id")
        edits = written_edits(rex.get("/api/proposals/{id}"), @revisions[restore])
        @proposals.push(ModelProposal { id, edits, base, restore, form: seen_by(rex, id) })
      }
    }
    :reload(back) => {
      edit proposal = @proposals[@pick(back)]
      proposal.form = seen_by(rex, proposal.id)
      proposal.is_read = true
    }
    :approve(back) => {
      edit proposal = @proposals[@pick(back)]
      is_allowed = proposal.verdict is none and proposal.base == current and proposal.is_read
      expect rex.post("/proposals/{proposal.id}/approve", proposal.form, :form).status()
        == status(is_allowed)
      if is_allowed {
        proposal.verdict = "approved"
        proposal.stored_when_decided = @stored
        @revisions.push(edited(@revisions[current], proposal.edits) else panic("they applied"))
      }
    }
    :reject(back) => {
      edit proposal = @proposals[@pick(back)]
      expect rex.post("/proposals/{proposal.id}/reject", "", :form).status()
        == status(proposal.verdict is none)
      if proposal.verdict is none {
        proposal.verdict = "rejected"
        proposal.stored_when_decided = @stored
      }
    }
    :reevaluate(back) => {
      edit proposal = @proposals[@pick(back)]
      rules = edited(@revisions[current], proposal.edits)
      still_restores = proposal.restore is not some(_)
        or rules == proposal.restore.map(revision => @revisions[revision])
          and rules != some(@revisions[current])
      is_allowed = proposal.verdict is none and rules is not none and still_restores
      expect request_reevaluation(ada, proposal.id).status() == status(is_allowed)
      if is_allowed and proposal.base != current {
        proposal.base = current
        proposal.is_read = false
      }
    }
    :add_or_remove(dialed) => {
      if @stored.numbers.find(dialed) is some(at) {
        expect rex.delete("/api/test-numbers/{dialed.digits}").status() == 204
        _ = @stored.numbers.remove(at)
      } else {
        body = "\{\"numbers\":[\{\"number\":\"{dialed.digits}\",\"label\":\"{dialed.name}\"}]}"
        expect ada.post("/api/test-numbers", body).status() == 204
        @stored.numbers.push(dialed)
      }

      @stored.version += 1
      for edit proposal in @proposals { proposal.is_read = false }
    }
    :crash => {
      kill()
      start([])
    }
  }
}

fn Desk.pick(self, back: Back) -> Size { max(@proposals.size - 1 - back, 0) }

fn status(is_allowed: Bool) -> Int {
  if is_allowed { 303 } else { 409 }
}

fn Desk.compare(self, rex: TestClient) {
  plan = rex.get("/api/plan")
  expect plan.int_at("revision") == @current()
  expect plan.json_at("rules") == plan_json(@revisions[@current()])

  for proposal in @proposals {
    base = @revisions[proposal.base]
    proposed = edited(base, proposal.edits) else panic("they applied")
    stored = proposal.stored_when_decided else @stored
    lines = Dialed.all
      .filter(dialed => stored.numbers.has(dialed) and call(base, dialed) != call(proposed, dialed))
      .map(dialed => "{dialed.digits}|{dialed.name}|{call(base, dialed)}|{call(proposed, dialed)}")

    shown = rex.get("/api/proposals/{proposal.id}")
    expect shown.text_at("status")
      == (proposal.verdict
        else if proposal.base == @current() { "awaiting_review" } else { "out_of_date" })
    expect shown.json_at("rules") == plan_json(proposed)
    expect shown.json_at("restore") == json.encode(proposal.restore)
    if proposal.restore is some(revision) { expect proposed == @revisions[revision] }
    expect json_lines(shown) == lines
    expect shown.json_at("is_list_kept") == if proposal.verdict is none { "null" } else { "true" }
    sheet = rex.get("/proposals/{proposal.id}/changes.csv")
    expect csv_lines(sheet.body) == lines
    expect sheet.header("content-disposition")
      .contains("\"proposal-{proposal.id}-revision-{proposal.base}.csv\"")
    expect shown.int_at("test_numbers_version") == stored.version

    surveyed = rex.get("/api/proposals/{proposal.id}/ranges")
    expect surveyed.int_at("base") == proposal.base
    expect range_lines(surveyed).map(line => "{line.words().list()[2..].join(" ")}")
      == model_ranges(base, proposed, stored.numbers)
    unreachable = unused(proposed)
      .map(name => "\{\"name\":\"{name.name}\",\"is_new\":{not unused(base).has(name)}}")
    expect surveyed.json_at("unreachable") == "[{unreachable.join(",")}]"

    page = rex.get("/proposals/{proposal.id}").body
    count = stored.numbers.size
    expect page_lines(page) == lines
    expect page.contains(
      if count == 0 { "nothing was checked" } else { ">{lines.size} of {count} test" }
    )
    expect page.contains("the list as it stood") == (proposal.verdict is not none)
    expect page.cut_text("Restores revision ").1?.cut('.').0.to_int() == proposal.restore
  }
}

fn json_lines(shown: scenarios.Reply) -> List<Text> {
  List.filled_by(shown.int_at("changes.size"), i => {
    calls = ["changes.{i}.before", "changes.{i}.after"].map(path => {
      if shown.json_at(path) == "null" { return "unrouted" }
      "trunk {shown.text_at("{path}.destination.trunk")} as {shown.text_at("{path}.digits")}"
    })

    "{shown.text_at("changes.{i}.number")}|{shown.text_at("changes.{i}.label")}|{calls.join("|")}"
  })
}

fn csv_lines(body: Str) -> List<Text> {
  csv.rows(body.replace("'", ""), ',')[1..].map(row => {
    calls = [2, 5].map(at => if row[at + 1].is_empty() {
      "{row[at]}"
    } else {
      "{row[at]} as {row[at + 1]}"
    })

    "{row[0]}|{row[1]}|{calls.join("|")}"
  })
}

fn page_lines(page: Str) -> List<Text> {
  page.split_text(`<tr><th scope="row">`).list()[1..].map(row => {
    cells = row.cut_text("</tr>").0.split_text("<td>")
    cells.map(cell => without_tags(cell.cut_text("<small>").0)).join("|")
  })
}

fn without_tags(html: Str) -> Text {
  "{html.split('<').map(part => "{part.cut('>').1 else part}").join("").trim()}"
}

// Revision 1 sends 911 east ahead of a broader rule, and two open proposals compete to follow it.
fn opening() -> List<Action> {
  emergency = ModelRule { name: :a, shape: :exact, trunk: :east, is_prefixed: false }
  broad = ModelRule { name: :b, shape: :any_three, trunk: :west, is_prefixed: true }
  [
    :add_or_remove(:emergency),
    :add_or_remove(:abroad),
    :add_or_remove(:short),
    :propose(:insert(broad, none), :insert(emergency, :b), 0),
    :approve(0),
    :propose(:redirect(:b, :east), none, 0),
    :propose(:move(:a, none), none, 0),
  ]
}

fn play(actions: [Action]) {
  with_server(() => {
    (ada, rex) = (join("ada", "administrator"), join("rex", "reviewer"))
    var desk = Desk {}
    for action in opening() { desk.act(action, ada, rex) }
    for action in actions {
      desk.act(action, ada, rex)
      desk.compare(rex)
    }
  })
}

type Actions = List<Action> where it.size <= 20

test "the desk agrees with a plain model" (actions: Actions) {
  set_time_limit(5m)
  play(actions)
}

test "the desk agrees with the model as both competing proposals are approved" {
  (winner, loser) = each((0, 1), (1, 0))
  play([
    :approve(winner),
    :approve(loser),
    :reevaluate(loser),
    :approve(loser),
    :reload(loser),
    :add_or_remove(:branch),
    :crash,
    :approve(loser),
    :reload(loser),
    :approve(loser),
  ])
}

test "the desk agrees with the model as a restore competes with another proposal" {
  (winner, loser) = each((0, 1), (1, 0))
  rival: Action = each(:propose(:redirect(:a, :west), none, 0), :restore(1, 0), :restore(2, 0))
  play([
    :approve(each(0, 1)),
    :restore(1, 0),
    rival,
    :approve(winner),
    :approve(loser),
    :reevaluate(loser),
    :crash,
    :reload(loser),
    :approve(loser),
  ])
}
