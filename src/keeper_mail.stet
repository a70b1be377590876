// The mail that tells a keeper that there are pages to swap or repair. It's in both languages,
// since the server doesn't know which one they read.
import error
import smtp
import server/jobs
import server/mail
import server/saved_state { Tx }
import ./mail_settings { Mailer }
import ./state { Binder, database, State }

// Queued mail is saved under its queue's `name`, so neither name can change.

// Each job holds a keeper's id.
data RevisionNotices {}

RevisionNotices is jobs.Queue { name = "revision_notices" }

// Each job holds a binder's id.
data RepairNotices {}

RepairNotices is jobs.Queue { name = "repair_notices" }

// Queues one mail for each keeper, however many binders they have.
pub fn queue_revision_notices(db: State, edit tx: Tx) {
  in_use = db.binders.all().values().filter(binder => not binder.is_retired)
  for keeper_id in Set.of(in_use.filter_map(binder => copy binder.keeper_id)) {
    RevisionNotices {}.add(edit tx, "brigade", keeper_id)
  }
}

pub fn queue_repair_notice(edit tx: Tx, binder_id: Str) {
  RepairNotices {}.add(edit tx, "brigade", binder_id)
}

pub fn send_revision_notices() { send_queued(RevisionNotices {}, revision_notice) }

pub fn send_repair_notices() { send_queued(RepairNotices {}, repair_notice) }

// A notice is written as it's sent, which may be long after it was queued. By then a binder may
// have been put right, or have gone to someone else, so there may be none to send.
data Notice { keeper_id: Text, subject: Text, opening: Text, binders: List<Binder> }

fn revision_notice(db: State, keeper_id: Str) -> Notice? {
  latest = db.latest()
  behind = db.binders.all()
    .values()
    .filter(it => it.keeper_id == keeper_id and not it.is_retired and it.revision < latest)
  if behind.is_empty() { return none }
  Notice {
    keeper_id,
    subject: "Wydanie {latest} / Revision {latest}",
    opening: "Te segregatory wymagają aktualizacji. / These binders need updating.",
    binders: behind,
  }
}

fn repair_notice(db: State, binder_id: Str) -> Notice? {
  binder = try db.binders.get(binder_id)
  if binder.is_retired or binder.findings.is_empty() { return none }
  Notice {
    keeper_id: try binder.keeper_id,
    subject: "Segregator wymaga naprawy / Binder needs repair",
    opening: "Kontrola wykazała usterki w tym segregatorze. / An inspection found that this binder needs repair.",
    binders: [binder],
  }
}

// Sends them until the server stops, and tries again later if one fails. account_mail.stet logs
// what's wrong with the settings.
fn send_queued<Q: jobs.Queue of Text>(queue: Q, write: concurrent fn(State, Str) -> Notice?) {
  (mailer, site_url) = (mail_settings.mailer(), mail_settings.site_url()) catch _ { return }
  queue.run_calls(database, :one_peer, job => {
    notice = write(database.state(), job.value) else return
    send(mailer, site_url, notice)
  })
}

fn send(mailer: Mailer, site_url: Href, notice: Notice) {
  keeper = database.members().get(notice.keeper_id) else return
  address =
    smtp.Address.parse_international(keeper.name) else fail jobs.give_up(error.other("bad address"))
  lines = notice.binders.map(it => "- {it.station}, {it.name}")
  message = smtp.Mail {
    sender: smtp.Mailbox { name: "", address: mailer.sender },
    to: [smtp.Mailbox { name: "", address }],
    subject: notice.subject,
    text: "{notice.opening}\n\n{lines.join("\n")}\n\n{site_url}\n",
  }

  with mail.Transport = mailer.relay { jobs.require_sent(mail.try_send("", message)) }
}
