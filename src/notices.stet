// Mail that tells reviewers that a proposal awaits them.
import error
import json { Json }
import smtp
import server/http
import server/jobs
import server/mail
import server/members { Member }
import server/saved_state { Tx }
import ./access { Role }
import ./mail_settings { MailSettings }
import ./proposal { Proposal }
import ./state { database }

// `base` tells this notice from the one that follows a re-evaluation.
data Notice { reviewer: Text, proposal: Text, base: Int }
Notice is Json { is_saved = true }

data Notices {}

Notices is jobs.Queue {
  name = "notices"
  Value = Notice
}

pub fn add_sender(edit router: http.Router<Text>, site: MailSettings) {
  router.background(() => Notices {}.run_calls(database, :one_peer, job => send(job, site)))
}

// Call this in the change that saves the proposal, so that a crash can't lose the mail.
pub fn queue(edit tx: Tx, id: Str, proposal: Proposal) {
  // Everyone who could decide this proposal gets a notice of it, and nobody else does.
  claim every member in (old tx).members.list().items {
    if could_decide(member, proposal) {
      add_notice(reviewer: member.id, id: id, base: proposal.base) called
    }
  }

  claim before add_notice(_, reviewer, _, _) {
    any member in (old tx).members.list().items {
      member.id == reviewer and could_decide(member, proposal)
    }
  }

  for member in tx.members.list().items {
    if is_awaited(member, proposal) { add_notice(edit tx, member.id, id, proposal.base) }
  }
}

inline fn add_notice(edit tx: Tx, reviewer: Str, id: Str, base: Int) {
  claim jobs.Queue.add called

  Notices {}.add(edit tx, reviewer, Notice { reviewer, proposal: id, base })
}

// Someone who is still `invited` has no password, and their address may be a stranger's.
spec fn could_decide(member: Member, proposal: Proposal) -> Bool {
  can_sign_in = not member.disabled and not member.invited
  proposal.decision is none
    and can_sign_in
    and member.role == Role.reviewer.rank
    and member.id != proposal.author
}

fn is_awaited(member: Member, proposal: Proposal) -> Bool {
  claim result == could_decide(member, proposal)

  proposal.decision is none
    and not member.disabled
    and not member.invited
    and access.may(member.role, :decide)
    and member.id != proposal.author
}

fn send(job: jobs.Job<Notice>, site: MailSettings) {
  // The mail goes to one person, whom a fresh check has found that the proposal still awaits.
  claim before mail.try_send(_, sent) {
    last is_awaited(checked, current) returned true
      and current.base == job.value.base
      and sent.to.size == 1
      and sent.to[0].address.as_str() == checked.name
  }

  notice = job.value
  proposal =
    database.state().proposals.get(notice.proposal) else panic("proposals are never removed")
  member = database.members().get(notice.reviewer) else panic("members are never removed")

  // Much can happen while the relay is down.
  if not is_awaited(member, proposal) or proposal.base != notice.base { return }

  address =
    smtp.Address.parse_international(member.name) else fail jobs.give_up(error.other("bad address"))
  message = smtp.Mail {
    sender: smtp.Mailbox { name: "Dial Plan Review Desk", address: site.sender },
    to: [smtp.Mailbox { name: "", address }],
    subject: "Dial plan proposal: {proposal.title}",
    text: """
      A proposal against revision {notice.base} awaits your decision:
      {proposal.title}

      See which test numbers it would change:
      {site.link("/proposals/{notice.proposal}")}

      """,
  }

  jobs.require_sent(mail.try_send(job.idempotency_key, message))
}
