// A proposal's page.
import markup
import server/http { Request, Response, SignedIn }
import server/members { Members }
import server/verbs { Verbs }
import ./access
import ./edits { Edit, Revised }
import ./impact { Change }
import ./layout
import ./proposal { Decision }
import ./review { Review }
import ./routing { Name, Route, Rule }
import ./state { database }
import ./survey { Survey }
import ./survey_section
import ./turns

pub fn add_routes(edit router: http.Router<Text>) {
  router.with(turns.options, slow => slow.read("GET /proposals/:id", show))
}

fn show(caller: SignedIn<Text>, request: Request, id: Str) -> Response {
  (shown, surveyed) = review.with_survey(request, id)

  // This comes second, so that it has everyone whom the proposal names.
  render(shown, surveyed, caller, database.members())
}

fn render(shown: Review, surveyed: Survey, caller: SignedIn<Text>, people: Members) -> Response {
  edit_items = shown.proposal.edits.map<Html>(each_edit => "<li>{describe(each_edit)}</li>")
  layout.member_page(shown.proposal.title, """
    <p>Proposed by {layout.person(people, shown.proposal.author)} on {layout.date(shown.proposal.created_at)},
    and judged against revision {shown.proposal.base}.</p>
    {status_section(shown, people)}
    {restore_note(shown)}
    <h2>Test numbers that would change</h2>
    {list_note(shown)}
    {changes_section(shown)}
    {survey_section.render(shown.id, surveyed)}
    <h2>Edits</h2>
    <ol>{edit_items}</ol>
    {actions(shown, caller)}
    <h2>Proposed plan</h2>
    {rules_table(shown.proposal.rules)}
    <h2>Revision {shown.proposal.base}</h2>
    {rules_table(shown.base_rules)}
    """)
}

fn status_section(shown: Review, people: Members) -> Html {
  if shown.proposal.decision is some(decision) { return decision_section(shown, decision, people) }
  if shown.status is :awaiting_review {
    return "<p><strong>It awaits a reviewer's decision.</strong></p>"
  }

  layout.notice(
    "The plan is now at revision {shown.current_revision}, so this proposal can't be approved until it's re-evaluated."
  )
}

fn decision_section(shown: Review, decision: Decision, people: Members) -> Html {
  outcome = match decision.verdict {
    :approved => "Approved as revision {shown.proposal.base + 1}"
    :rejected => "Rejected"
  }

  comment: Html = if decision.comment.is_empty() {
    ""
  } else {
    "<blockquote>{decision.comment}</blockquote>"
  }

  """
    <p><strong>{outcome}</strong> by {layout.person(people, decision.reviewer)} on {layout.date(decision.at)}.</p>
    {comment}
    """
}

// Only offers what the caller could do. The routes in decisions.stet check for themselves.
fn actions(shown: Review, caller: SignedIn<Text>) -> Html {
  var forms: Html = ""
  if shown.status is :out_of_date and access.may(caller.role, :reevaluate) {
    forms.add("""
      <form method="post" action="/proposals/{shown.id}/reevaluate">
        <p><button>Re-evaluate against revision {shown.current_revision}</button></p>
      </form>
      """)
  }

  if shown.proposal.decision is none and access.may(caller.role, :decide) {
    cannot_approve = shown.status is :out_of_date or caller.id == shown.proposal.author
    forms.add("""
      <h2>Your decision</h2>
      <form method="post" action="/proposals/{shown.id}/approve">
        <input type="hidden" name="base" value="{shown.proposal.base}">
        <input type="hidden" name="test_numbers_version" value="{shown.list.test_numbers_version}">
        <label>Comment <textarea name="comment" rows="3" maxlength="2000"></textarea></label>
        <button disabled={cannot_approve}>Approve</button>
        <button formaction="/proposals/{shown.id}/reject">Reject</button>
      </form>
      """)
  }

  forms
}

fn restore_note(shown: Review) -> Html {
  revision = shown.proposal.restore else return ""
  "<p>Restores revision {revision}.</p>"
}

fn list_note(shown: Review) -> Html {
  is_list_kept = shown.is_list_kept else return ""
  if is_list_kept {
    return "<p>This is the list as it stood when the proposal was decided.</p>"
  }

  "<p class='notice'>The list at the time of the decision wasn't kept. This one uses today's test numbers.</p>"
}

fn changes_section(shown: Review) -> Html {
  // An empty list would otherwise look like good news.
  if shown.list.tested_count == 0 {
    return layout.notice("No test numbers are stored, so nothing was checked.")
  }

  summary: Html = "<p>{shown.list.changes.size} of {shown.list.tested_count.with_noun("test number", "test numbers")} would change.</p>"
  if shown.list.changes.is_empty() { return summary }
  """
    {summary}
    <p><a href="/proposals/{shown.id}/changes.csv">Download this list as CSV</a></p>
    <table>
      <tr><th>Number</th><th>Label</th><th>Before</th><th>After</th></tr>
      {shown.list.changes.map(change_row)}
    </table>
    """
}

fn change_row(change: Change) -> Html {
  """
    <tr><th scope="row"><code>{change.tested.number}</code></th><td>{change.tested.label}</td>
    <td>{route_cell(change.before)}</td><td>{route_cell(change.after)}</td></tr>
    """
}

fn route_cell(route: Route?) -> Html {
  found = route else return "<strong class='unrouted'>unrouted</strong>"
  sent: Html = if found.digits.is_empty() {
    "with no digits"
  } else {
    "as <code>{found.digits}</code>"
  }

  "{found.destination.describe()} {sent} <small>by rule {found.rule}</small>"
}

fn rules_table(rules: [Rule]) -> Html {
  if rules.is_empty() { return "<p>It has no rules.</p>" }
  var rows = List<Html>()
  for index, rule in rules {
    rows.push("""
      <tr><td>{index + 1}</td><td>{rule.name}</td><td><code>{rule.pattern.text()}</code></td>
      <td>{rule.strip}</td><td><code>{rule.prepend}</code></td><td>{rule.destination.describe()}</td></tr>
      """)
  }

  """
    <table>
      <tr><th>Order</th><th>Rule</th><th>Pattern</th><th>Strip</th><th>Prepend</th><th>Destination</th></tr>
      {rows}
    </table>
    """
}

fn describe(wanted: Edit) -> Text {
  action = match wanted {
    :insert(insertion) => "Insert {insertion.rule.name} {describe_place(insertion.before)}"
    :remove(removal) => "Remove {removal.name}"
    :move(move) => "Move {move.name} to go {describe_place(move.before)}"
    :change(revised) => "Change {revised.name}: {describe_parts(revised)}"
  }

  "{action}."
}

fn describe_place(before: Name?) -> Text {
  if before is some(name) { "before {name}" } else { "last" }
}

fn describe_parts(revised: Revised) -> Text {
  var parts = List<Text>()
  if revised.pattern is some(pattern) { parts.push("match {pattern}") }
  if revised.strip is some(count) { parts.push("strip {count}") }
  if revised.prepend is some(digits) {
    parts.push(if digits.is_empty() { "prepend nothing" } else { "prepend {digits}" })
  }

  if revised.destination is some(destination) { parts.push("send to {destination.describe()}") }
  if parts.is_empty() { "nothing" } else { parts.join(", ") }
}
