// The part of a proposal's page that has its ranges and its unreachable rules.
import markup
import ./reach { Unreachable }
import ./routing { Route }
import ./survey { Survey, TestedRange }

pub fn render(id: Str, surveyed: Survey) -> Html {
  match surveyed {
    :worked_out(found) => """
      <h2>All numbers, by range</h2>
      {ranges_part(id, found.ranges)}
      <h2>Rules that no call would reach</h2>
      {unreachable_part(found.unreachable)}
      """
    :gave_up(reason) => """
      <h2>All numbers, by range</h2>
      <p class='notice'>The ranges couldn't be worked out. Numbers that aren't listed may change too.</p>
      <p>{reason.explanation} Rules that no call would reach aren't shown either.</p>
      """
  }
}

fn ranges_part(id: Str, ranges: [TestedRange]) -> Html {
  link: Html = """
    <p><a href="/proposals/{id}/ranges.csv">Download the ranges as CSV</a></p>
    """
  if ranges.is_empty() { return "<p>No number would change.</p>{link}" }
  untested = ranges.count(range => range.tested == 0)
  """
    <p>Ranges that would change: {ranges.size}. With no test number: {untested}.</p>
    {link}
    <table>
      <tr><th>Pattern</th><th>Numbers</th><th>Test numbers</th><th>Before</th><th>After</th><th>Example</th></tr>
      {ranges.map(range_row)}
    </table>
    """
}

fn range_row(row: TestedRange) -> Html {
  range = row.range
  extent = if range.is_whole { "" } else { "part of " }
  tested: Html = if row.tested == 0 {
    "<strong class='warning'>untested</strong>"
  } else {
    "{row.tested}"
  }

  """
    <tr><th scope="row" class="range">{extent}<code>{range.pattern}</code></th><td>{range.count.text()}</td><td>{tested}</td>
    <td>{rule_cell(range.before)}</td><td>{rule_cell(range.after)}</td>
    <td><code>{range.example}</code> {sent(range.before, "before")} {sent(range.after, "after")}</td></tr>
    """
}

// The rule and the destination are the whole range's, but the digits are only the example's.
fn rule_cell(route: Route?) -> Html {
  found = route else return "<strong class='unrouted'>unrouted</strong>"
  "{found.destination.describe()} <small>by rule {found.rule}</small>"
}

fn sent(route: Route?, when: Str) -> Html {
  found = route else return ""
  if found.digits.is_empty() { return "<small>sent with no digits {when}</small>" }
  "<small>sent as {found.digits} {when}</small>"
}

fn unreachable_part(rules: [Unreachable]) -> Html {
  if rules.is_empty() { return "<p>Every rule is reached by some number.</p>" }
  items = rules.map<Html>(rule => if rule.is_new {
    "<li>{rule.name}: <strong class='warning'>newly unreachable</strong></li>"
  } else {
    "<li>{rule.name}: already unreachable</li>"
  })

  "<p>Earlier rules take all the numbers of each of these.</p><ul>{items}</ul>"
}
