// The mail that tells a keeper that there are pages to swap or repair. It's in both languages,
// since the server doesn't know which one they read.
import error
import smtp
import server/jobs
import server/mail
import server/saved_state { Tx }
import ./mail_settings { Mailer }
import ./state { Binder, database, State }

// Each job holds a keeper's id.
data Notices {}

Notices is jobs.Queue { name = "revision_notices" }

// Each job holds a binder's id.
data RepairNotices {}

RepairNotices is jobs.Queue { name = "repair_notices" }

// Queues one mail for each keeper, however many binders they have.
pub fn queue_for_all(db: State, edit tx: Tx) {
  in_use = db.binders.all().values().filter(binder => not binder.is_retired)
  for keeper_id in Set.of(in_use.filter_map(binder => copy binder.keeper_id)) {
    Notices {}.add(edit tx, "brigade", keeper_id)
  }
}

pub fn queue_for_repair(edit tx: Tx, binder_id: Str) {
  RepairNotices {}.add(edit tx, "brigade", binder_id)
}

// Sends them until the server stops. account_mail.stet logs what's wrong with the settings.
pub fn send_queued() {
  (mailer, site_url) = (mail_settings.mailer(), mail_settings.site_url()) catch _ { return }
  Notices {}.run_calls(database, :one_peer, job => send(mailer, site_url, job.value))
}

pub fn send_queued_repairs() {
  (mailer, site_url) = (mail_settings.mailer(), mail_settings.site_url()) catch _ { return }
  RepairNotices {}.run_calls(database, :one_peer, job => send_repair(mailer, site_url, job.value))
}

// If this fails, it's called again later. By then the keeper may have caught up, or left.
fn send(mailer: Mailer, site_url: Href, keeper_id: Str) {
  latest = database.state().latest()
  behind = binders_behind(database.state(), keeper_id)
  if behind.is_empty() { return }

  text = "{opening}\n\n{behind.join("\n")}\n\n{site_url}\n"
  mail_to(mailer, keeper_id, "Wydanie {latest} / Revision {latest}", text)
}

fn send_repair(mailer: Mailer, site_url: Href, binder_id: Str) {
  binder = database.state().binders.get(binder_id) else return
  keeper_id = who_must_repair(binder) else return
  text = "{repair_opening}\n\n- {binder.station}, {binder.name}\n\n{site_url}\n"
  mail_to(mailer, keeper_id, "Segregator wymaga naprawy / Binder needs repair", text)
}

// By the time that a mail is sent, the binder may have been repaired, or have gone to someone else.
fn who_must_repair(binder: Binder) -> Text? {
  if binder.is_retired or binder.findings.is_empty() { none } else { binder.keeper_id }
}

fn mail_to(mailer: Mailer, keeper_id: Str, subject: Str, text: Str) {
  keeper = database.members().get(keeper_id) else return
  address =
    smtp.Address.parse_international(keeper.name) else fail jobs.give_up(error.other("bad address"))
  message = smtp.Mail {
    sender: smtp.Mailbox { name: "", address: mailer.sender },
    to: [smtp.Mailbox { name: "", address }],
    subject,
    text,
  }

  with mail.Transport = mailer.relay { jobs.require_sent(mail.try_send("", message)) }
}

const opening = "Te segregatory wymagają aktualizacji. / These binders need updating."
const repair_opening = "Kontrola wykazała usterki w tym segregatorze. / An inspection found that this binder needs repair."

fn binders_behind(db: State, keeper_id: Str) -> List<Text> {
  db.binders.all()
    .values()
    .filter(it => it.keeper_id == keeper_id and not it.is_retired and it.revision < db.latest())
    .map(it => "- {it.station}, {it.name}")
}
