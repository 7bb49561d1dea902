// The front page, which lists the proposals, newest first.
import markup
import server/http { Request, Response, SignedIn }
import server/verbs { Verbs }
import ./layout
import ./proposal { Proposal }
import ./state { database, Shelf }

pub fn add_routes(edit router: http.Router<Text>) { router.read("GET /", show) }

const page_size = 50

data Wanted is http.Query { shelf: Shelf = :open, from: Text = "" }

fn show(_: SignedIn<Text>, request: Request, wanted: Wanted) -> Response {
  database.read(request, state => {
    current = state.current_revision()
    page = state.proposals
      .all_with_key(it => it.shelf, wanted.shelf.name)
      .reversed().page<Html>(wanted.from, page_size, (id, proposal) => row(id, proposal, current))

    older: Html = if page.next is some(next) {
      "<p><a href='/?shelf={wanted.shelf.name}&amp;from={next}'>Older</a></p>"
    } else {
      ""
    }

    layout.member_page(
      if wanted.shelf is :open { "Open proposals" } else { "Decided proposals" },
      """
        <p>The dial plan is at revision {current}.</p>
        <nav><a href="/">Open</a> · <a href="/?shelf=decided">Decided</a></nav>
        {proposals_table(page.items)}
        {older}
        """,
    )
  })
}

fn proposals_table(rows: [Html]) -> Html {
  if rows.is_empty() { return "<p>There are none.</p>" }
  "<table><tr><th>Proposal</th><th>Proposed</th><th>Base</th><th>Status</th></tr>{rows}</table>"
}

fn row(id: Str, proposal: Proposal, current_revision: Int) -> Html {
  status = match proposal.status(current_revision) {
    :awaiting_review => "Awaits review"
    :out_of_date => "Needs re-evaluating"
    :approved => "Approved as revision {proposal.base + 1}"
    :rejected => "Rejected"
  }

  """
    <tr><td><a href="/proposals/{id}">{proposal.title}</a></td><td>{layout.date(proposal.created_at)}</td>
    <td>{proposal.base}</td><td>{status}</td></tr>
    """
}
