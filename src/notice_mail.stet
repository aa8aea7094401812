// Each notice is mailed too, since its reader may not open the app before they carry their laundry
// down.
import error
import json { Json }
import smtp
import server/backend { Tx }
import server/jobs
import server/mail
import ./mail_settings { Mailer }
import ./state { database }

data Letter { to: Text, text: Text }
Letter is Json { is_saved = true }

data Letters {}

Letters is jobs.Queue {
  name = "notices"
  Value = Letter
}

// The letter is saved in the same change as its notice, so neither can be lost without the other.
pub fn queue(edit tx: Tx, person_id: Str, text: Str) {
  address = tx.members.get(person_id)?.name else return

  // Jobs are tried in any order, so a letter that's still waiting could arrive after this one, and
  // seem to be the latest news. This one takes its place, and begins with its text.
  waiting = Letters {}.first_for(tx, person_id) catch _ { none }  // A newer release saved it.
  var whole_text = Text(text)
  if waiting is some(earlier) {
    Letters {}.cancel(edit tx, earlier)
    whole_text = "{earlier.value.text}\n\n{text}"
  }

  Letters {}.add(edit tx, person_id, Letter { to: address, text: whole_text })
}

// Sends the letters until the server stops. `account_mail` logs what's wrong with the settings.
pub fn send_queued() {
  mailer = mail_settings.mailer() catch _ { return }
  options = jobs.Options { max_concurrent_per_owner: 1 }  // so that none overtakes another
  Letters {}.run_calls(database, :one_peer, job => send(mailer, job), options)
}

fn send(mailer: Mailer, job: jobs.Job<Letter>) {
  address = smtp.Address.parse_international(job.value.to)
    else fail jobs.give_up(error.other("bad address"))
  message = smtp.Mail {
    sender: smtp.Mailbox { name: "Wash Then Dry", address: mailer.sender },
    to: [smtp.Mailbox { name: "", address }],
    subject: "Your laundry booking has changed",
    text: "{job.value.text}\n",
  }

  jobs.require_sent(mail.try_send_smtp(mailer.relay, job.idempotency_key, message))
}
